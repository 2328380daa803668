import ./entry { Progress }
import ./helpers { cinema_night, day, entry_in, pack_of, sent, today }
import ./premiere { Premiere }

fn verdicts(pack: Pack) -> List<Verdict> {
  season = of(pack, today())
  season.outlooks.map(it => season.verdict(it))
}

fn three_in_a_row() -> Pack {
  pack_of([
    entry_in(:spain, "2027-06-01"),
    entry_in(:france, "2027-07-01"),
    entry_in(:japan, "2027-08-01", requires: :continental),
  ])
}

test "saying yes to either rival settles the other" {
  expect verdicts(three_in_a_row()) == [:contested, :contested, :clear]
  expect verdicts(three_in_a_row().accepting(1)) == [:confirmed, :ruled_out, :clear]
  expect verdicts(three_in_a_row().accepting(2)) == [:would_spoil, :confirmed, :clear]
  expect verdicts(three_in_a_row().accepting(1).accepting(2)) == [:confirmed, :ruled_out, :clear]
}

test "the fallback is what's left if every possibility comes true" {
  outlooks = of(three_in_a_row(), today()).outlooks
  expect outlooks.map(it => it.premiere) == [:world, :world, :world]
  expect outlooks.map(it => it.fallback) == [:world, :national, :continental]
}

test "a conflict with a festival that's already ruled out leaves nothing to decide" {
  pack = pack_of(
    [entry_in(:spain, "2027-06-01", requires: :national), entry_in(:france, "2027-07-01")],
    screenings: [cinema_night(:ireland, "2026-12-01")],
  )
  season = of(pack, today())
  expect season.live_conflicts().map(it => it.earlier.name) == ["Cinema night"]
  expect season.moot_conflicts().map(it => it.earlier.name) == ["Spain Shorts"]
  expect verdicts(pack) == [:clear, :ruled_out]
}

fn given_up_for_spain(french_progress: Progress) -> List<Text> {
  french = entry_in(:france, "2027-07-01", progress: french_progress)
  season = of(pack_of([entry_in(:spain, "2027-06-01"), french]), today())
  season.rivals(season.outlooks[0]).map(it => it.name)
}

test "a yes gives up only a festival that's still in play" {
  for progress in [Progress.chosen, sent(:waiting), sent(:invited), sent(:confirmed)] {
    expect given_up_for_spain(progress) == ["France Shorts"]
  }

  for progress in [Progress.listed, sent(:rejected), sent(:withdrawn)] {
    expect given_up_for_spain(progress) == []
  }
}

test "a declaration is false once a fact contradicts it" {
  var pack = three_in_a_row()
  pack.entries[3].progress = sent(:waiting)
  expect outlook.of(pack, 3, today()).false_declaration() is none
  expect outlook.of(pack.accepting(1), 3, today()).false_declaration() == some(Premiere.world)
}

test "groups go by a festival's opening day, and not by the day of its screening" {
  whole = of(
    pack_of(
      [
        entry_in(:spain, "2027-06-02", requires: :continental),
        entry_in(:japan, "2027-06-01", progress: sent(:confirmed, slot: day("2027-06-05"))),
      ],
      screenings: [cinema_night(:ireland, "2027-05-01", is_confirmed: false)],
    ),
    today(),
  )
  expect whole.grouped(whole.live_conflicts()).map(it => (copy it.festival, it.conflicts.size))
    == [("Japan Shorts", 2), ("Spain Shorts", 1)]
}
