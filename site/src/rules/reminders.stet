// What she has to put right, because the facts have moved on or the pack may be out of date.
import ./outlook { Outlook }
import ./season { Season }
import ./words

pub fn of(season: Season) -> List<Text> {
  // Whatever else is wrong with an entry, she's told to correct a claim that a fact contradicts.
  claim every it in season.in_play() {
    if it.false_declaration() is some(declared) { result.has(words.correction(it, declared)) }
  }

  // No entry is left in doubt without her being asked.
  claim every it in season.in_play() {
    if words.unmarked_question(it.entry, season.pack.film, season.today) is some(question) {
      result.has(question)
    }
  }

  // An overdue answer, or overdue news, is asked about until she records what happened.
  claim every it in season.in_play() {
    if words.overdue_question(it.entry, season.today) is some(question) { result.has(question) }
  }

  // A confirmation doesn't hide a limit that the film has since gone past.
  claim every it in season.in_play() {
    if words.limits_warning(it.entry, season.pack.film, season.today) is some(warning) {
      result.has(warning)
    }
  }

  var found = List<Text>()
  if not season.pack.film.is_described() {
    found.push(
      "Give the film’s title, length and completion date, so that it can be checked against each festival’s limits."
    )
  }

  for _, screening in season.pack.screenings {
    if screening.is_confirmed or screening.day >= season.today { continue }
    found.push(
      "Did {screening.name} go ahead on {words.date(screening.day)}? Confirm it or remove it before you send another entry."
    )
  }

  for outlook in season.in_play() {
    if words.unmarked_question(outlook.entry, season.pack.film, season.today) is some(question) {
      found.push(question)
    }

    if words.overdue_question(outlook.entry, season.today) is some(question) {
      found.push(question)
    }

    if about_entry(outlook, season) is some(advice) { found.push(advice) }
    if words.limits_warning(outlook.entry, season.pack.film, season.today) is some(warning) {
      found.push(warning)
    }

    if outlook.false_declaration() is some(declared) {
      found.push(words.correction(outlook, declared))
    }
  }

  found
}

// What to do about an entry that has been sent, if something stands in its way.
fn about_entry(outlook: Outlook, season: Season) -> Text? {
  // A withdrawn entry is no fact, so to withdraw after a screening would erase one that was real.
  claim if outlook.entry.has_status(:confirmed) and outlook.entry.window().0 <= season.today {
    if outlook.is_ruled_out() {
      result is some(text) and text.starts_with("Tell {outlook.entry.festival.name}")
    } else {
      result is none
    }
  }

  // So would withdrawing an entry that's overdue, once its festival has opened.
  claim if outlook.entry.is_overdue(season.today)
      and outlook.entry.festival.opens <= season.today
      and result is some(text) {
    text.starts_with("{outlook.entry.festival.name} may already have shown the film.")
  }

  submission = try outlook.entry.submission()
  if season.verdict(outlook) is not (:ruled_out | :would_spoil | :ineligible) { return none }
  name = outlook.entry.festival.name
  advice = if not outlook.entry.may_have_screened(season.today) {
    "Withdraw from {name}, or ask {whom_to_ask(outlook, season)} for an exception."
  } else if submission.status == :confirmed {
    "Tell {name} about this conflict, since it may already have shown the film."
  } else {
    "{name} may already have shown the film."
  }

  "{advice} {words.reasons(season, outlook).join(" ")}"
}

// Only the festival whose rule it is can make an exception.
fn whom_to_ask(outlook: Outlook, season: Season) -> Text {
  if season.verdict(outlook) != :would_spoil { return outlook.entry.festival.name }
  spoiled = outlook.causes.map(it => it.later).filter(it => it.is_fact)
  if spoiled.size == 1 { words.names(spoiled) } else { "each of {words.names(spoiled)}" }
}
