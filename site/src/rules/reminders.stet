// What she has to put right, because the facts have moved on or the pack may be out of date.
import ./outlook { Outlook }
import ./season { Season }
import ./words

pub fn of(season: Season) -> List<Text> {
  // Whatever else is wrong with an entry, she's told to correct a claim that a fact contradicts.
  claim every it in season.in_play() {
    if it.false_declaration() is some(declared) { result.has(words.correction(it, declared)) }
  }

  // No entry is left in doubt without her being asked.
  claim every it in season.in_play() {
    if words.unmarked_question(it.entry, season.pack.film, season.today) is some(question) {
      result.has(question)
    }
  }

  // An overdue answer, or overdue news, is asked about until she records what happened.
  claim every it in season.in_play() {
    if it.entry.has_status(:invited) and it.entry.festival.reply_by < season.today {
      result.any(text => text.starts_with("Your answer to {it.entry.festival.name} was due"))
    }
  }

  claim every it in season.in_play() {
    if it.entry.has_status(:waiting) and it.entry.festival.notifies < season.today {
      result.any(text => text.starts_with("{it.entry.festival.name} was due to send its news"))
    }
  }

  // Nor does a confirmation hide a limit that the film has since gone past.
  claim every it in season.in_play() {
    if words.limits_warning(it.entry, season.pack.film, season.today) is some(warning) {
      result.has(warning)
    }
  }

  var found = List<Text>()
  if not season.pack.film.is_described() {
    found.push(
      "Give the film’s title, length and completion date, so that it can be checked against each festival’s limits."
    )
  }

  for _, screening in season.pack.screenings {
    if screening.is_confirmed or screening.day >= season.today { continue }
    found.push(
      "Did {screening.name} go ahead on {words.date(screening.day)}? Confirm it or remove it before you send another entry."
    )
  }

  for outlook in season.in_play() {
    if words.unmarked_question(outlook.entry, season.pack.film, season.today) is some(question) {
      found.push(question)
    }

    if about_entry(outlook, season) is some(advice) { found.push(advice) }
    if words.limits_warning(outlook.entry, season.pack.film, season.today) is some(warning) {
      found.push(warning)
    }

    if outlook.false_declaration() is some(declared) {
      found.push(words.correction(outlook, declared))
    }
  }

  found
}

// The most pressing thing to do about an entry that has been sent, apart from correcting it.
fn about_entry(outlook: Outlook, season: Season) -> Text? {
  // A withdrawn entry is no fact, so to withdraw after a screening would erase one that was real.
  claim if outlook.entry.has_status(:confirmed) and outlook.entry.window().0 <= season.today {
    if outlook.is_ruled_out() {
      result is some(text) and text.starts_with("Tell {outlook.entry.festival.name}")
    } else {
      result is none
    }
  }

  submission = try outlook.entry.submission()
  festival = outlook.entry.festival
  verdict = season.verdict(outlook)
  if verdict is :ruled_out | :would_spoil | :ineligible {
    advice = if submission.status == :confirmed and outlook.entry.window().0 <= season.today {
      "Tell {festival.name} about this conflict, since it may already have shown the film."
    } else {
      "Withdraw from {festival.name}, or ask {whom_to_ask(outlook, season)} for an exception."
    }

    return "{advice} {words.reasons(season, outlook).join(" ")}"
  }

  match submission.status {
    :waiting if festival.notifies < season.today => "{festival.name} was due to send its news on {words.date(festival.notifies)}. Update the entry once you’ve heard."
    :invited if festival.reply_by < season.today => "Your answer to {festival.name} was due on {words.date(festival.reply_by)}. If you said yes, mark it as confirmed."
    else => none
  }
}

// Only the festival whose rule it is can make an exception.
fn whom_to_ask(outlook: Outlook, season: Season) -> Text {
  if season.verdict(outlook) != :would_spoil { return outlook.entry.festival.name }
  spoiled = outlook.causes.map(it => it.later).filter(it => it.is_fact)
  if spoiled.size == 1 { words.names(spoiled) } else { "each of {words.names(spoiled)}" }
}
