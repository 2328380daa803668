// How long an exception lasts, as the pack is changed around it.
import ./conflicts
import ./effects
import ./festival { Festival }
import ./film { Screening }
import ./helpers { cinema_night, day, entry_in, moved_on, overlooking, pack_of, sent, today }
import ./pack { Opened, Pack }
import ./premiere { Source }
import ./season
import ./words

// France, which is entry 1, overlooks both screening 1 and entry 2. Japan overlooks screening 1.
fn excused() -> Pack {
  pack = pack_of(
    [
      entry_in(:france, "2027-07-01"),
      entry_in(:spain, "2027-06-01"),
      entry_in(:japan, "2027-08-01", progress: :listed),
    ],
    screenings: [cinema_night(:ireland, "2026-12-01")],
  )
  overlooking(overlooking(overlooking(pack, 1, :screening(1)), 1, :entry(2)), 3, :screening(1))
}

// The exceptions that a change drops. Its preview has to name just those.
fn dropped_by(make_change: fn(edit Pack)) -> List<Text> {
  before = excused()
  var after = excused()
  make_change(edit after)
  var dropped = List<Text>()
  for id, entry in before.entries {
    for event in before.overlooked_by(entry) {
      if after.entries.get(id) is some(now) and not now.overlooks.has(event.source) {
        dropped.push("{entry.festival.name}: {event.name}")
      }
    }
  }

  previewed = season.of(before, today()).effects_of(none, make_change).lapses
  expect previewed.map(it => "{it.festival}: {it.overlooked.name}") == dropped
  dropped
}

fn dropped_by_screening(screening: Screening) -> List<Text> {
  dropped_by(pack => pack.put_screening(Opened { id: 1, was: pack.screenings[1] }, screening))
}

fn dropped_by_festival(id: Int, festival: Festival) -> List<Text> {
  dropped_by(pack => pack.put_festival(Opened { id, was: pack.entries[id].festival }, festival))
}

const for_the_night: List<Text> = ["France Shorts: Cinema night", "Japan Shorts: Cinema night"]

test "a screening's exceptions go with its kind, place, audience or day, and nothing else" {
  night = excused().screenings[1]
  for edited in [
    Screening { ..night, kind: :private },
    Screening { ..night, area: :within(:spain) },
    Screening { ..night, audience: 5 },
    Screening { ..night, day: day("2026-12-02") },
  ] {
    expect dropped_by_screening(edited) == for_the_night
  }

  expect dropped_by_screening(Screening { ..night, name: "Pub night", is_confirmed: false }) == []
}

test "a festival's go with its format, country or opening day, and nothing else" {
  spain = excused().entries[2].festival
  for edited in [
    Festival { ..spain, format: :student },
    Festival { ..spain, country: :italy },
    Festival { ..spain, opens: day("2027-06-02") },
  ] {
    expect dropped_by_festival(2, edited) == ["France Shorts: Spain Shorts"]
  }

  renamed = Festival {
    ..spain,
    name: "Cortos",
    city: "Vigo",
    closes: day("2027-06-09"),
    requires: :national,
  }

  expect dropped_by_festival(2, renamed) == []
}

test "no status or screening day drops one, and nor does a change to the festival that gave it" {
  for id in [1, 2] {
    for progress in [sent(:confirmed, slot: day("2027-06-03")), sent(:withdrawn), :listed] {
      expect dropped_by(pack => pack.set_progress(id, progress)) == []
    }
  }

  france = excused().entries[1].festival
  expect dropped_by_festival(1, Festival { ..france, country: :italy, opens: day("2027-07-02") })
    == []
}

test "a next edition loses the exceptions that were made for it, and those that it gave" {
  expect dropped_by(pack => pack = moved_on(pack, 2, "2027-02-21"))
    == ["France Shorts: Spain Shorts"]
  expect dropped_by(pack => pack = moved_on(pack, 1, "2027-02-21"))
    == ["France Shorts: Cinema night", "France Shorts: Spain Shorts"]
  expect dropped_by(pack => pack = moved_on(pack, 2, "2027-02-20")) == []
}

test "a preview names those who gave them by opening day, and a move in the pack's order" {
  entries = [
    entry_in(:spain, "2027-06-01"), entry_in(:japan, "2027-08-01"), entry_in(:france, "2027-07-01"),
  ]
  before = overlooking(overlooking(pack_of(entries), 2, :entry(1)), 3, :entry(1))
  after = moved_on(before, 1, "2027-02-21")
  expect season.of(before, today()).effects_of(none, it => it = after).lapses.map(it => it.festival)
    == ["France Shorts", "Japan Shorts"]
  expect words.moved_on(1, after.entries[1].festival, effects.lapses_between(before, after))
    == "Spain Shorts now opens on 1 Jun 2028. Its dates are a guess, so check them with the festival. It’s no longer overlooked by Japan Shorts and France Shorts."
}

test "a record that takes a removed one's number doesn't get its exceptions" {
  expect dropped_by(pack => {
    night = copy pack.screenings[1]
    pack.remove_screening(1)
    pack.add_screening(night)
  }) == for_the_night

  expect dropped_by(pack => pack.remove_entry(2)) == ["France Shorts: Spain Shorts"]
}

test "nor does one whose number a backup has an exception for" {
  var pack = pack_of([entry_in(:france, "2027-07-01")])
  pack.entries[1].overlooks = Set.of([Source.screening(1), :entry(2)])
  expect pack.overlooked_by(pack.entries[1]) == []
  pack.put_screening(none, cinema_night(:ireland, "2026-12-01"))
  pack.put_festival(none, entry_in(:spain, "2027-06-01").festival)
  expect conflicts.find_all(pack).count(it => it.later.source == :entry(1)) == 2
}
