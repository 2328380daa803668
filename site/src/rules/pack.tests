import ./entry { Progress }
import ./helpers { cinema_night, day, entry_in, moved_on, pack_of, sent, today }

fn claim_in_july_after(progress: Progress) -> Premiere {
  pack =
    pack_of([entry_in(:spain, "2027-06-01", progress: progress), entry_in(:france, "2027-07-01")])
  pack.claim_at(2)
}

test "an earlier festival costs a premiere only once it's confirmed" {
  for progress in [
    Progress.listed,
    :chosen,
    sent(:waiting),
    sent(:invited),
    sent(:rejected),
    sent(:withdrawn),
  ] {
    expect claim_in_july_after(progress) == :world
  }

  expect claim_in_july_after(sent(:confirmed)) == :national
}

test "a confirmed screening is a fact even before it takes place, and an idea isn't" {
  entries = [entry_in(:france, "2027-07-01")]
  expect pack_of(entries, screenings: [cinema_night(:ireland, "2027-05-01")]).claim_at(1)
    == :international
  idea = cinema_night(:ireland, "2027-05-01", is_confirmed: false)
  expect pack_of(entries, screenings: [idea]).claim_at(1) == :world
}

test "two festivals that overlap each count against the other, until their slots are known" {
  var pack = pack_of([
    entry_in(:spain, "2027-06-01", progress: sent(:confirmed)),
    entry_in(:france, "2027-06-03", progress: sent(:confirmed)),
  ])
  expect (pack.claim_at(1), pack.claim_at(2)) == (:national, :national)

  pack.entries[1].progress = sent(:confirmed, slot: day("2027-06-05"))
  pack.entries[2].progress = sent(:confirmed, slot: day("2027-06-04"))
  expect (pack.claim_at(1), pack.claim_at(2)) == (:national, :world)
}

test "a slot outside the festival's dates is ignored" {
  entry = entry_in(:spain, "2027-06-01", progress: sent(:confirmed, slot: day("2027-05-01")))
  expect entry.window() == (day("2027-06-01"), day("2027-06-05"))
}

test "an online festival is an online release everywhere" {
  var pack = pack_of([
    entry_in(:japan, "2027-06-01", progress: sent(:confirmed)),
    entry_in(:france, "2027-07-01"),
  ])
  expect pack.claim_at(2) == :continental
  pack.entries[1].festival.format = :online
  expect pack.claim_at(2) == :no_premiere
}

test "a chosen festival is a possibility only if the film is finished by its last deadline" {
  var pack = pack_of([
    entry_in(:spain, "2027-06-01"),
    entry_in(:france, "2027-07-01", progress: sent(:waiting)),
  ])
  pack.film.completed = day("2027-02-20")
  expect pack.events().map(event => event.name) == ["Spain Shorts", "France Shorts"]
  pack.film.completed = day("2027-02-21")
  expect pack.events().map(event => event.name) == ["France Shorts"]
}

test "a screening can be added to a backup that has the highest possible id" {
  var pack = pack_of([])
  pack.screenings[Int.max_value()] = cinema_night(:ireland, "2026-12-01")
  pack.add_screening(cinema_night(:france, "2026-12-02"))
  expect pack.screenings.size == 2
}

test "there's an unused id, whichever are taken" (ids: List<Int>) {
  expect not ids.has(unused_id(ids))
}

test "no exception is recorded for an event that another tab has changed since she saw it" {
  var pack =
    pack_of([entry_in(:spain, "2027-06-01")], screenings: [cinema_night(:ireland, "2026-12-01")])
  (festival, night) = (pack.entries[1].event(1), pack.screenings[1].event(1))
  pack.screenings[1].area = :within(:spain)
  pack.overlook(festival, night)
  expect pack.entries[1].overlooks.is_empty()
}

test "a confirmed festival never moves on, so the premiere that it spent stays spent" {
  pack = pack_of([
    entry_in(:spain, "2027-06-01", progress: sent(:confirmed)),
    entry_in(:france, "2027-07-01"),
  ])
  for date in ["2027-02-21", "2027-06-03", "2029-01-01"] { expect moved_on(pack, 1, date) == pack }
}

test "an entry that another tab has changed since she saw it doesn't move on" {
  saved = pack_of([entry_in(:spain, "2027-06-01", progress: sent(:waiting))])
  seen = Opened { id: 1, was: saved.entries[1] }
  for changed in [
    pack_of([entry_in(:spain, "2027-06-01", progress: sent(:invited))]),
    moved_on(saved, 1, "2027-03-01"),
    pack_of([]),
  ] {
    var pack = copy changed
    pack.enter_next_edition(seen, day("2027-03-01"))
    expect pack == changed
  }
}
