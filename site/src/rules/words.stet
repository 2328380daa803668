// How the page says things, so that a rule reads the same on every screen and on paper.
import time { Date }
import ./conflicts { Conflict }
import ./countries { Country }
import ./effects { Downgrade, Forfeit, Lapse }
import ./entry { Entry }
import ./festival { Euros, Festival, Obstacle }
import ./film { Film }
import ./outlook { Outlook, Verdict }
import ./premiere { Area, Clause, Definition, Event, Kind, Occasion, Premiere }
import ./season { Season }

pub fn month(day: Date) -> Text { time.month_names[day.month - 1].first_bytes(3) }

pub fn date(day: Date) -> Text { "{day.day} {month(day)} {day.year}" }

pub fn dates(first: Date, last: Date) -> Text {
  if first == last { return date(first) }
  if first.year_month() == last.year_month() { return "{first.day}–{date(last)}" }
  "{date(first)} – {date(last)}"
}

pub fn money(amount: Euros) -> Text { "€{amount}" }

pub fn length(film: Film) -> Text {
  if film.seconds == 0 { "{film.minutes} min" } else { "{film.minutes} min {film.seconds} s" }
}

// Joins items as in "a, b and c".
pub fn list(items: [Text]) -> Text {
  last = items.last() else return ""
  if items.size == 1 { last } else { "{items[..items.size - 1].join(", ")} and {last}" }
}

pub fn names(events: [Event]) -> Text { list(events.map(event => event.name)) }

pub fn area(reach: Area) -> Text {
  if reach is :within(country) { country.label } else { "Worldwide" }
}

pub fn event_details(event: Event) -> Text {
  crowd = if event.audience is some(people) { " for {people}" } else { "" }
  "{event.kind.label}{crowd} · {area(event.area)} · {date(event.day)}"
}

pub fn premiere(level: Premiere, host: Country) -> Text {
  match level {
    :world => "World premiere"
    :international => "International premiere"
    :continental => "{host.continent.adjective} premiere"
    :national => "National premiere"
    :no_premiere => "No premiere"
  }
}

// A premiere as it's written inside a sentence.
pub fn the_premiere(level: Premiere, host: Country) -> Text {
  match level {
    :world => "the world premiere"
    :international => "the international premiere"
    :continental => "the {host.continent.adjective} premiere"
    :national => "the national premiere"
    :no_premiere => "no premiere"
  }
}

pub fn territory(level: Premiere, at: Occasion) -> Text {
  claim if level == :national { result.ends_with(at.host.in_prose()) }
  claim if level == :continental { result.ends_with(at.host.continent.label) }

  match level {
    :international if at.host != at.home => "outside {at.home.in_prose()}"
    :international => "anywhere, since the film is from {at.home.in_prose()} too"
    :continental => "in {at.host.continent.label}"
    :national => "in {at.host.in_prose()}"
    :world | :no_premiere => "anywhere in the world"
  }
}

pub fn clause(counted: Clause) -> Text {
  match counted {
    :counts_kind(kind) => kind.plural
    :crowd_over(limit) => "private screenings for more than {limit.with_noun("person", "people")}"
  }
}

// The words that go between a conflict's two events.
pub fn conflict_verb(conflict: Conflict) -> Str {
  match (conflict.earlier.is_fact, conflict.later.is_fact) {
    (true, false) => "rules out"
    (true, true) if conflict.is_promised => "breaks your promise to"
    (true, true) => "breaks your agreement with"
    (false, false) => "would rule out"
    (false, true) => "would break your agreement with"
  }
}

pub fn conflict_rule(conflict: Conflict) -> Text {
  claim result.starts_with(conflict.later.name)
  claim result.contains(the_premiere(conflict.premiere, conflict.occasion.host))
  claim result.contains(clause(conflict.clause))
  claim result.contains(territory(conflict.premiere, conflict.occasion))

  verb = if conflict.is_promised { "was promised" } else { "requires" }
  owed = the_premiere(conflict.premiere, conflict.occasion.host)
  inside = territory(conflict.premiere, conflict.occasion)
  rule =
    "{conflict.later.name} {verb} {owed}, and counts earlier {clause(conflict.clause)} {inside}."
  if conflict.earlier.day < conflict.later.day { return rule }
  "{rule} The dates overlap, so {conflict.earlier.name} may come first."
}

pub fn conflict(found: Conflict) -> Text {
  claim result.starts_with(found.earlier.name) and result.contains(found.later.name)
  claim result.ends_with(conflict_rule(found))

  "{found.earlier.name} {conflict_verb(found)} {found.later.name}. {conflict_rule(found)}"
}

pub fn downgrade(drop: Downgrade) -> Text {
  name = if drop.is_ruled_out { "{drop.name}, which is ruled out already," } else { drop.name }
  match drop.loss {
    :drops_to(:no_premiere) if drop.is_ruled_out =>
      "No premiere would be left at {drop.name}, which is ruled out already."
    :drops_to(level) => "{name} drops to {the_premiere(level, drop.host)}."
    :loses(level) => "{name} loses {the_premiere(level, drop.host)}."
  }
}

pub fn forfeits(lost: [Forfeit]) -> List<Text> {
  var sentences = List<Text>()
  for (is_ruled_out, verb) in [(true, "rules out"), (false, "costs a premiere at")] {
    festivals = lost.filter(it => it.is_ruled_out == is_ruled_out).map(it => it.name)
    if festivals.is_empty() { continue }
    sentences.push("Of the festivals that you haven’t chosen, this {verb} {list(festivals)}.")
  }

  sentences
}

pub fn lapse(dropped: Lapse) -> Text {
  "The exception that {dropped.festival} made for {dropped.overlooked.name} will be dropped, since it was for that event as it stood."
}

// What she's told once the festival with this id has moved on to its next edition.
pub fn moved_on(id: Int, next: Festival, dropped: [Lapse]) -> Text {
  var message = "{next.name} now opens on {date(next.opens)}. Its dates are a guess, so check them with the festival."
  given = dropped.filter(it => it.id == id).map(it => it.overlooked)
  if given.size == 1 { message.add(" Its exception for {names(given)} is dropped.") }
  if given.size > 1 {
    message.add(" Its exceptions for {names(given)} are dropped.")
  }

  givers = dropped.filter(it => it.overlooked.source == :entry(id)).map(it => it.festival)
  if not givers.is_empty() { message.add(" It’s no longer overlooked by {list(givers)}.") }
  message
}

pub fn obstacle(reason: Obstacle, festival: Festival, film: Film) -> Text {
  match reason {
    :too_long => "The limit is {festival.max_minutes} min, and the film runs {length(film)}."
    :too_old => "The film was completed too long ago for it."
    :not_a_student_film => "It only takes student films."
    :missed_deadline => "Its last deadline has passed."
    :finished_too_late => "The film won’t be finished by its last deadline."
  }
}

// The same for a reminder, which has to name the limit. The sentence for a film that's too old
// leaves that to the festival's card, so here it gives the date instead.
pub fn unmet_limit(reason: Obstacle, festival: Festival, film: Film) -> Text {
  if reason == :too_old and festival.completed_since is some(first) {
    "It only takes films completed since {date(first)}."
  } else {
    obstacle(reason, festival, film)
  }
}

pub fn credits(film: Film) -> Text {
  var parts = List<Text>()
  if not film.director.is_blank() { parts.push(film.director) }
  parts.push(film.home.label)
  if film.completed is some(day) { parts.push("{day.year}") }
  if film.length_in_seconds() > 0 { parts.push(length(film)) }
  parts.join(" · ")
}

pub fn summary(season: Season) -> Text {
  in_play = season.in_play()
  if in_play.is_empty() {
    return "Choose some festivals to see what you can claim at each."
  }

  ruled_out = in_play.count(it => it.is_ruled_out())
  possible = season.live_conflicts().count(it => not it.earlier.is_fact)
  var parts = List<Text>()
  if ruled_out > 0 {
    parts.push("{ruled_out.with_noun("festival is", "festivals are")} ruled out")
  }

  if possible > 0 {
    parts.push("{possible.with_noun("conflict", "conflicts")} can still be avoided")
  }

  if parts.is_empty() { "None of your festivals are in conflict." } else { "{list(parts)}." }
}

// How the film stands with a festival, in a few words.
pub fn standing(verdict: Verdict, outlook: Outlook) -> Text {
  claim if verdict is :clear | :contested | :confirmed and outlook.premiere != :no_premiere {
    result.ends_with(premiere(outlook.premiere, outlook.entry.festival.country))
  }

  claim if result.ends_with("World premiere") { outlook.occasion.can_claim(:world, outlook.events) }

  claimed = premiere(outlook.premiere, outlook.occasion.host)
  match verdict {
    :clear | :contested => if outlook.premiere != :no_premiere {
      claimed
    } else if outlook.entry.festival.requires == :no_premiere {
      "No premiere needed"
    } else {
      "No premiere, by exception"
    }
    :confirmed => "Confirmed · {claimed}"
    :unmarked => "Not marked as sent"
    :would_spoil if outlook.may_have_screened => "May have screened"
    :would_spoil => "Must be turned down"
    :ruled_out => "Ruled out"
    :ineligible => "Not eligible"
    :over => "Over"
  }
}

// The same for a festival's card, where a premiere that's on offer is put as a sentence.
pub fn headline(verdict: Verdict, outlook: Outlook) -> Text {
  claim if verdict is :clear | :contested and outlook.premiere != :no_premiere {
    result.ends_with(the_premiere(outlook.premiere, outlook.entry.festival.country))
  } else {
    result == standing(verdict, outlook)
  }

  if verdict is :clear | :contested and outlook.premiere != :no_premiere {
    "You can claim {the_premiere(outlook.premiere, outlook.occasion.host)}"
  } else {
    standing(verdict, outlook)
  }
}

// Why the film stands as it does with a festival, in sentences.
pub fn reasons(season: Season, outlook: Outlook) -> List<Text> {
  rivals = season.rivals(outlook)
  match season.verdict(outlook) {
    :ruled_out => outlook.suffers.filter(it => it.earlier.is_fact).map(conflict)
    :would_spoil => outlook.causes.filter(it => it.later.is_fact).map(conflict)
    :ineligible =>
      outlook.obstacles.map(it => obstacle(it, outlook.entry.festival, season.pack.film))
    :contested | :unmarked if not rivals.is_empty() => [
      "Saying yes would mean giving up {names(rivals)}.",
    ]
    :confirmed if not rivals.is_empty() => ["It can’t be combined with {names(rivals)}."]
    :clear | :contested | :unmarked | :confirmed => [
      "It conflicts with nothing that’s still in your plans.",
    ]
    :over => []
  }
}

pub fn place(festival: Festival) -> Text {
  if festival.format == :online { return "Online, from {festival.country.in_prose()}" }
  if festival.city.is_blank() {
    festival.country.label
  } else {
    "{festival.city}, {festival.country.label}"
  }
}

pub fn definition(rules: Definition) -> Text {
  var counted =
    Kind.all.filter(kind => rules.counted.has(kind)).map(kind => clause(:counts_kind(kind)))
  if rules.crowd_limit is some(limit) and not rules.counted.has(:private) {
    counted.push(clause(:crowd_over(limit)))
  }

  if counted.is_empty() { "No earlier showings" } else { "Earlier {list(counted)}" }
}

pub fn limits(festival: Festival) -> Text {
  films = if festival.format == :student { "Student films" } else { "Films" }
  age = if festival.completed_since is some(day) { ", completed since {date(day)}" } else { "" }
  "{films} of up to {festival.max_minutes} min{age}"
}

// What was paid, or else what it would cost to send the film now and how long that price lasts.
pub fn quote(entry: Entry, film: Film, today: Date) -> Text {
  if entry.submission() is some(submission) { return "{money(submission.paid)} paid" }
  festival = entry.festival
  deadline = festival.next_deadline(film, today) else return "No deadline can be met"
  fee = festival.fee(deadline, film)
  discount = if fee < deadline.fee {
    ", with {festival.student_discount}% off for students"
  } else {
    ""
  }

  "{money(fee)} until {date(deadline.day)}{discount}"
}
