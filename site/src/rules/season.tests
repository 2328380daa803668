import ./countries { Country }
import ./entry { Entry, Progress, Status }
import ./festival { Format }
import ./film { Screening }
import ./helpers { cinema_night, day, entry_in, pack_of, sent, shifted, today }
import ./premiere { Area, Definition, Kind, Premiere }

fn verdicts(pack: Pack) -> List<Verdict> {
  season = of(pack, today())
  season.outlooks.map(it => season.verdict(it))
}

fn three_in_a_row() -> Pack {
  pack_of([
    entry_in(:spain, "2027-06-01"),
    entry_in(:france, "2027-07-01"),
    entry_in(:japan, "2027-08-01", requires: :continental),
  ])
}

test "saying yes to either rival settles the other" {
  expect verdicts(three_in_a_row()) == [:contested, :contested, :clear]
  expect verdicts(three_in_a_row().accepting(1)) == [:confirmed, :ruled_out, :clear]
  expect verdicts(three_in_a_row().accepting(2)) == [:would_spoil, :confirmed, :clear]
  expect verdicts(three_in_a_row().accepting(1).accepting(2)) == [:confirmed, :ruled_out, :clear]
}

test "the fallback is what's left if every possibility comes true" {
  outlooks = of(three_in_a_row(), today()).outlooks
  expect outlooks.map(it => it.premiere) == [:world, :world, :world]
  expect outlooks.map(it => it.fallback) == [:world, :national, :continental]
}

test "a conflict with a festival that's already ruled out leaves nothing to decide" {
  pack = pack_of(
    [entry_in(:spain, "2027-06-01", requires: :national), entry_in(:france, "2027-07-01")],
    screenings: [cinema_night(:ireland, "2026-12-01")],
  )
  season = of(pack, today())
  expect season.live_conflicts().map(it => it.earlier.name) == ["Cinema night"]
  expect season.moot_conflicts().map(it => it.earlier.name) == ["Spain Shorts"]
  expect verdicts(pack) == [:clear, :ruled_out]
}

fn given_up_for_spain(french_progress: Progress) -> List<Text> {
  french = entry_in(:france, "2027-07-01", progress: french_progress)
  season = of(pack_of([entry_in(:spain, "2027-06-01"), french]), today())
  season.rivals(season.outlooks[0]).map(it => it.name)
}

test "a yes gives up only a festival that's still in play" {
  for progress in [Progress.chosen, sent(:waiting), sent(:invited), sent(:confirmed)] {
    expect given_up_for_spain(progress) == ["France Shorts"]
  }

  for progress in [Progress.listed, sent(:rejected), sent(:withdrawn)] {
    expect given_up_for_spain(progress) == []
  }
}

test "a declaration is false once a fact contradicts it" {
  var pack = three_in_a_row()
  pack.entries[3].progress = sent(:waiting)
  expect outlook.of(pack, 3, today()).false_declaration() is none
  expect outlook.of(pack.accepting(1), 3, today()).false_declaration() == some(Premiere.world)
}

// The model below is written from the brief, in a world so small that things often coincide. It
// lists the countries that each showing reaches, and those that each premiere is about.
table Land   | country: Country {
  home       | :ireland
  near       | :france
  far        | :japan
  beside_far | :india
}

type Offset = Int where 0 <= it <= 6
type Stage = listed | chosen | waiting | invited | confirmed | rejected
data Shown { land: Land?, kind: Kind, on_day: Offset, is_confirmed: Bool }

data Entered {
  land: Land,
  format: Format,
  opens: Offset,
  is_long: Bool,
  stage: Stage,
  requires: Premiere,
  ignores: List<Kind>,
}

fn june(offset: Int) -> Date { shifted(day("2027-06-01"), offset) }

fn Entered.closes(self) -> Int {
  @opens + if @is_long { 2 } else { 0 }
}

fn Entered.entry(self) -> Entry {
  progress = if @stage == :listed {
    Progress.listed
  } else if Status.from_name(@stage.name) is some(status) {
    sent(status)
  } else {
    :chosen
  }

  var made = entry_in(@land.country, "2027-06-01", requires: @requires, progress: progress)
  made.festival.closes = june(@closes())
  made.festival.opens = june(@opens)
  made.festival.format = @format
  made.festival.definition = Definition { counted: Kind.all.filter(kind => not @ignores.has(kind)) }
  made
}

fn Entered.shown(self) -> Shown {
  kind: Kind = match @format {
    :cinema => :festival
    :student => :student_festival
    :online => :online
  }

  land = if @format == :online { none } else { some(@land) }
  Shown { land, kind, on_day: @opens, is_confirmed: @stage == :confirmed }
}

fn Shown.screening(self) -> Screening {
  area: Area = if @land is some(land) { :within(land.country) } else { :worldwide }
  Screening { name: "Shown", kind: @kind, area, day: june(@on_day), is_confirmed: @is_confirmed }
}

fn territory(premiere: Premiere, host: Land) -> List<Land> {
  match premiere {
    :world => [:home, :near, :far, :beside_far]
    :international => [host, :near, :far, :beside_far]
    :continental => if host is :home | :near { [:home, :near] } else { [:far, :beside_far] }
    :national => [host]
    :no_premiere => []
  }
}

fn spends(shown: Shown, premiere: Premiere, at: Entered) -> Bool {
  shown.on_day <= at.closes()
    and not at.ignores.has(shown.kind)
    and territory(premiere, at.land).any(land => shown.land is none or shown.land == some(land))
}

fn best_after(showings: [Shown], at: Entered) -> Premiere? {
  Premiere.all.first_where(premiere => not showings.any(it => spends(it, premiere, at)))
}

test "claims and conflicts agree with a plain model" (
  all_shown: List<Shown>,
  all_entered: List<Entered>,
) {
  (own, entered) = (all_shown[..min(3, all_shown.size)], all_entered[..min(6, all_entered.size)])
  season =
    of(pack_of(entered.map(it => it.entry()), screenings: own.map(it => it.screening())), today())
  for index, at in entered {
    var others = own.map(it => it)
    for other_index, other in entered {
      if other_index != index and other.stage is not (:listed | :rejected) {
        others.push(other.shown())
      }
    }

    found = season.outlook(index + 1) else panic("every festival has an outlook")
    expect some(found.premiere) == best_after(others.filter(it => it.is_confirmed), at)
    expect some(found.fallback) == best_after(others, at)
    expected = if at.stage is :listed | :rejected {
      0
    } else {
      others.count(it => spends(it, at.requires, at))
    }

    expect season.conflicts.count(it => it.later.source == :entry(index + 1)) == expected
  }
}
