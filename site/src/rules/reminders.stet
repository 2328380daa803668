// What she has to put right, because the facts have moved on or the pack may be out of date. Each
// reminder has a function here, which says when it's due and what it tells her.
import time { Date }
import ./entry { Entry }
import ./film { Film, Screening }
import ./outlook { Outlook }
import ./season { Season }
import ./words

pub fn of(season: Season) -> List<Text> {
  claim every it in season.in_play() {
    every reminder in for_entry(it, season) { result.has(reminder) }
  }

  var found = List<Text>()
  if description_request(season.pack.film) is some(request) { found.push(request) }
  for _, screening in season.pack.screenings {
    if idea_question(screening, season.today) is some(question) { found.push(question) }
  }

  for outlook in season.in_play() { found.append(for_entry(outlook, season)) }
  found
}

fn description_request(film: Film) -> Text? {
  if film.is_described() { return none }
  "Give the film’s title, length and completion date, so that it can be checked against each festival’s limits."
}

// What she's asked about an idea of her own once its day has passed.
fn idea_question(screening: Screening, today: Date) -> Text? {
  if screening.is_confirmed or screening.day >= today { return none }
  "Did {screening.name} go ahead on {words.date(screening.day)}? Confirm it or remove it before you send another entry."
}

// All that she's told about one entry, in order.
fn for_entry(outlook: Outlook, season: Season) -> List<Text> {
  // Whatever else is wrong with an entry, she's told to correct a claim that a fact contradicts.
  claim if correction(outlook) is some(warning) { result.has(warning) }

  // No entry is left in doubt without her being asked.
  claim if unmarked_question(outlook.entry, season.pack.film, season.today) is some(question) {
    result.has(question)
  }

  // An overdue answer, or overdue news, is asked about until she records what happened.
  claim if overdue_question(outlook.entry, season.today) is some(question) { result.has(question) }

  // A confirmation doesn't hide a limit that the film has since gone past.
  claim if limits_warning(outlook.entry, season.pack.film, season.today) is some(warning) {
    result.has(warning)
  }

  (entry, film, today) = (outlook.entry, season.pack.film, season.today)
  [
    unmarked_question(entry, film, today),
    overdue_question(entry, today),
    advice_if_blocked(outlook, season),
    limits_warning(entry, film, today),
    correction(outlook),
  ].filter_map(it => it)
}

// What she's asked about a chosen festival once its last deadline has passed. Its card asks too.
pub fn unmarked_question(entry: Entry, film: Film, today: Date) -> Text? {
  claim (result is not none) == entry.is_unmarked(film, today)

  if not entry.is_unmarked(film, today) { return none }
  deadline = words.date(try entry.festival.last_deadline())
  "Did you send the film to {entry.festival.name} by its last deadline, {deadline}? If you did, mark it as sent under Entries. If not, untick it under Festivals."
}

// What she's asked about an entry once its news, or her answer, is overdue.
fn overdue_question(entry: Entry, today: Date) -> Text? {
  claim if entry.has_status(:invited) and entry.festival.reply_by < today {
    result is some(text) and text.starts_with("Your answer to {entry.festival.name} was due")
  } else if entry.has_status(:waiting) and entry.festival.notifies < today {
    result is some(text) and text.starts_with("{entry.festival.name} was due to send its news")
  } else {
    result is none
  }

  if not entry.is_overdue(today) { return none }
  festival = entry.festival
  if entry.has_status(:invited) {
    "Your answer to {festival.name} was due on {words.date(festival.reply_by)}. If you said yes, mark it as confirmed."
  } else {
    "{festival.name} was due to send its news on {words.date(festival.notifies)}. Update the entry once you’ve heard."
  }
}

// What to do about an entry that has been sent, if something stands in its way.
fn advice_if_blocked(outlook: Outlook, season: Season) -> Text? {
  // A withdrawn entry is no fact, so to withdraw after a screening would erase one that was real.
  claim if outlook.entry.has_status(:confirmed) and outlook.entry.window().0 <= season.today {
    if outlook.is_ruled_out() {
      result is some(text) and text.starts_with("Tell {outlook.entry.festival.name}")
    } else {
      result is none
    }
  }

  // So would withdrawing an entry that's overdue, once its festival has opened.
  claim if outlook.entry.is_overdue(season.today)
      and outlook.entry.festival.opens <= season.today
      and result is some(text) {
    text.starts_with("{outlook.entry.festival.name} may already have shown the film.")
  }

  submission = try outlook.entry.submission()
  if season.verdict(outlook) is not (:ruled_out | :would_spoil | :ineligible) { return none }
  name = outlook.entry.festival.name
  advice = if not outlook.entry.may_have_screened(season.today) {
    "Withdraw from {name}, or ask {whom_to_ask(outlook, season)} for an exception."
  } else if submission.status == :confirmed {
    "Tell {name} about this conflict, since it may already have shown the film."
  } else {
    "{name} may already have shown the film."
  }

  "{advice} {words.reasons(season, outlook).join(" ")}"
}

// Only the festival whose rule it is can make an exception.
fn whom_to_ask(outlook: Outlook, season: Season) -> Text {
  if season.verdict(outlook) != :would_spoil { return outlook.entry.festival.name }
  spoiled = outlook.causes.map(it => it.later).filter(it => it.is_fact)
  if spoiled.size == 1 { words.names(spoiled) } else { "each of {words.names(spoiled)}" }
}

// What she's told while a confirmed screening is still to come, if the film is outside its limits.
fn limits_warning(entry: Entry, film: Film, today: Date) -> Text? {
  claim (result is not none)
    == (entry.has_status(:confirmed)
      and today <= entry.window().1
      and not entry.festival.objections(film).is_empty())

  festival = entry.festival
  unmet = festival.objections(film)
  if not entry.has_status(:confirmed) or entry.window().1 < today or unmet.is_empty() {
    return none
  }

  sentences = unmet.map(it => words.unmet_limit(it, festival, film))
  "Tell {festival.name} that the film no longer meets its limits. {sentences.join(" ")}"
}

// What to do about having told a festival of a premiere that the facts don't bear out. An entry's
// form gives the same warning before it's saved.
pub fn correction(outlook: Outlook) -> Text? {
  claim if outlook.false_declaration() is some(untrue) {
    result is some(text)
      and text.starts_with(
        "{outlook.entry.festival.name} was offered {words.the_premiere(untrue, outlook.occasion.host)}"
      )
  } else {
    result is none
  }

  declared = try outlook.false_declaration()
  host = outlook.occasion.host
  spent_by = words.names(outlook.spent_by(declared))
  "{outlook.entry.festival.name} was offered {words.the_premiere(declared, host)}, but it counts {spent_by} as earlier. Tell them that you can claim {words.the_premiere(outlook.premiere, host)}."
}
