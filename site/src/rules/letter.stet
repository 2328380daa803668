// The letter that asks a festival to overlook the other event in a conflict.
import ./conflicts { Conflict }
import ./pack { Pack }
import ./premiere { Event, Premiere }
import ./words

// The best premiere that she could claim at the festival if the other event happens.
fn offer(conflict: Conflict, events: [Event]) -> Premiere {
  // She never offers what that event, or any fact, uses up.
  claim not conflict.occasion.loses(result, conflict.earlier)
  claim conflict.occasion.can_claim(result, events)
  claim every better: Premiere {
    if Int(better) < Int(result) {
      conflict.occasion.loses(better, conflict.earlier)
        or not conflict.occasion.can_claim(better, events)
    }
  }

  conflict.occasion.best_claim(events + [Event { ..conflict.earlier, is_fact: true }])
}

pub fn write(conflict: Conflict, pack: Pack) -> Text {
  (other, title, director) = (conflict.earlier, pack.film.title.trim(), pack.film.director.trim())
  film = if title.is_empty() { "my film" } else { "my film “{title}”" }
  status = if other.is_fact { "It is confirmed." } else { "It isn’t confirmed." }
  condition = if other.is_fact { "Because of it" } else { "If it goes ahead" }
  best = offer(conflict, pack.events())
  left = if best == :no_premiere {
    "no premiere would be left to offer you"
  } else {
    "the best that I could offer you is {words.the_premiere(best, conflict.occasion.host)}"
  }

  [
    "Dear {conflict.later.name},",
    "I am writing to ask for an exception for {film}.",
    "It concerns {other.name} ({particulars(other, pack)}). {status}",
    "The rule is this: {words.conflict_rule(conflict)}",
    "{condition}, {left}. Would you be willing to overlook {other.name}?",
    if director.is_empty() { "Yours sincerely," } else { "Yours sincerely,\n{director}" },
  ].join("\n\n")
}

// A festival may show the film on any of its days, until she knows which.
fn particulars(event: Event, pack: Pack) -> Text {
  details = words.event_details(event)
  if event.source is :entry(id)
      and pack.entries.get(id) is some(entry)
      and entry.window().1 != event.day {
    "{details} to {words.date(entry.window().1)}"
  } else {
    details
  }
}
