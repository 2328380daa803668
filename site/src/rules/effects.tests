import ./helpers { cinema_night, entry_in, overlooking, pack_of, sent, today }
import ./pack { Opened }
import ./words

// What moving an Irish film's one screening costs at a French festival.
fn cost_of_moving(from: Country, to: Country) -> List<Text> {
  pack = pack_of([entry_in(:france, "2027-07-01", requires: :national)], screenings: [
    cinema_night(from, "2026-12-01"),
  ])
  found = season.of(pack, today()).effects_of(none, it => it.screenings[1].area = :within(to))
  found.downgrades.map(words.downgrade)
}

test cost_of_moving {
  :japan, :ireland => ["France Shorts loses the European premiere."]
  :ireland, :japan => ["France Shorts drops to the European premiere."]
  :spain, :ireland => []
  :japan, :india   => []
}

test "a conflict is costly once either side is confirmed" {
  whole = season.of(
    pack_of([entry_in(:spain, "2027-06-01"), entry_in(:france, "2027-07-01", progress: :listed)]),
    today(),
  )
  chosen = whole.effects_of(none, it => it.choose(2, true))
  expect chosen.setbacks.size == 1 and not chosen.is_costly()
  expect whole.effects_of(none, it => it.set_progress(2, sent(:confirmed))).is_costly()
}

test "a festival that's ruled out can be lost again only once she confirms it" {
  pack = pack_of(
    [
      entry_in(:spain, "2027-06-01"),
      entry_in(:japan, "2027-07-01", requires: :international, progress: :listed),
    ],
    screenings: [cinema_night(:ireland, "2026-12-01")],
  )
  whole = season.of(pack, today())
  another = whole.effects_of(none, it => it.add_screening(cinema_night(:ireland, "2026-12-02")))
  expect another.other_conflicts.map(it => it.earlier.source) == [:screening(2)]
  expect Effects { ..another, other_conflicts: [] }.is_empty()
  expect whole.effects_of(none, it => it.choose(2, true)).is_empty()
  expect whole
      .effects_of(none, it => it.set_progress(1, sent(:confirmed))).setbacks
      .map(it => Text(words.conflict_verb(it)))
    == ["breaks your agreement with"]
}

test "a form whose record another tab has changed shows the conflicts of that, and of its copy" {
  night = cinema_night(:ireland, "2026-12-01")
  pack = pack_of([entry_in(:spain, "2027-06-01")], screenings: [
    cinema_night(:ireland, "2026-12-02"), cinema_night(:ireland, "2026-12-03"),
  ])
  found = season.of(pack, today())
    .effects_of(:screening(1), it => it.put_screening(Opened { id: 1, was: night }, night))
  expect found.other_conflicts.map(it => it.earlier.source) == [:screening(3), :screening(1)]
}

test "an unchosen festival that overlooks one screening is still ruled out by the next" {
  pack = pack_of([entry_in(:spain, "2027-06-01", progress: :listed)], screenings: [
    cinema_night(:ireland, "2026-12-01"),
  ])
  found = season.of(overlooking(pack, 1, :screening(1)), today())
    .effects_of(none, it => it.add_screening(cinema_night(:ireland, "2026-12-02")))
  expect words.forfeits(found.forfeits)
    == ["Of the festivals that you haven’t chosen, this rules out Spain Shorts."]
}

// What a second screening costs at a French festival that one in `first` has ruled out.
fn cost_where_ruled_out(first: Country, second: Country) -> List<Text> {
  pack = pack_of([entry_in(:france, "2027-07-01")], screenings: [cinema_night(first, "2026-12-01")])
  season.of(pack, today())
    .effects_of(none, it => it.add_screening(cinema_night(second, "2026-12-02"))).downgrades
    .map(words.downgrade)
}

test cost_where_ruled_out {
  :ireland, :japan  => ["France Shorts, which is ruled out already, drops to the national premiere."]
  :ireland, :france => ["No premiere would be left at France Shorts, which is ruled out already."]
  :japan, :india    => []
}
