import ./helpers { cinema_night, entry_in, overlooking, pack_of, sent, today }

fn pairs(pack: Pack) -> List<Text> {
  find_all(pack).map(it => "{it.earlier.name} > {it.later.name}")
}

test "a conflict names both events and the rule" {
  pack = pack_of([entry_in(:france, "2027-07-01", requires: :continental)], screenings: [
    cinema_night(:ireland, "2026-12-01"),
  ])
  [conflict] = find_all(pack) else panic("there should be one")
  expect (conflict.earlier.name, conflict.later.name) == ("Cinema night", "France Shorts")
  expect conflict.premiere == :continental and conflict.clause == :counts_kind(:public)
}

test "the earlier festival rules out the later, and not the other way round" {
  pack = pack_of([entry_in(:france, "2027-07-01"), entry_in(:spain, "2027-06-01")])
  expect pairs(pack) == ["Spain Shorts > France Shorts"]
}

test "festivals that share a day rule each other out" {
  pack = pack_of([entry_in(:france, "2027-06-05"), entry_in(:spain, "2027-06-01")])
  expect pairs(pack) == ["Spain Shorts > France Shorts", "France Shorts > Spain Shorts"]
}

test "there's no conflict outside the territory, without a requirement, or once an entry is over" {
  first = entry_in(:canada, "2027-06-01")
  expect pairs(pack_of([first, entry_in(:france, "2027-07-01", requires: :continental)])) == []
  expect pairs(pack_of([first, entry_in(:canada, "2027-07-01", requires: :no_premiere)])) == []
  expect pairs(pack_of([first, entry_in(:france, "2027-07-01", progress: sent(:rejected))])) == []
  expect pairs(pack_of([])) == []
}

test "accepting turns a possible conflict into a fact" {
  pack = pack_of([entry_in(:spain, "2027-06-01"), entry_in(:france, "2027-07-01")])
  expect find_all(pack).map(it => it.earlier.is_fact) == [false]
  expect find_all(pack.accepting(1)).map(it => it.earlier.is_fact) == [true]
  expect find_all(pack.accepting(2)).map(it => it.later.is_fact) == [true]
}

test "a promise conflicts with a possibility only once it's confirmed, and while it's true" {
  japan = entry_in(:japan, "2027-07-01", requires: :national, progress: sent(:invited))
  var pack = pack_of([entry_in(:spain, "2027-06-01", requires: :national), japan])
  expect pairs(pack) == [] and pairs(pack.accepting(2)) == []

  pack.set_progress(2, sent(:confirmed))
  expect find_all(pack).map(it => (it.premiere, it.is_promised)) == [(:world, true)]
  expect pairs(pack.accepting(1)) == []
  pack.add_screening(cinema_night(:ireland, "2026-12-01"))
  expect pairs(pack) == []
}

test "an event that breaks both the requirement and the promise conflicts with the requirement" {
  japan = entry_in(:japan, "2027-07-01", requires: :national, progress: sent(:confirmed))
  pack = pack_of([japan], screenings: [cinema_night(:japan, "2027-05-01", is_confirmed: false)])
  expect find_all(pack).map(it => (it.premiere, it.is_promised)) == [(:national, false)]
}

test "two festivals that overlap each need their own exception" {
  pack = pack_of([entry_in(:france, "2027-06-05"), entry_in(:spain, "2027-06-01")])
  one_way = overlooking(pack, 1, :entry(2))
  expect pairs(one_way) == ["France Shorts > Spain Shorts"]
  expect pairs(overlooking(one_way, 2, :entry(1))) == []
}

test "an exception covers a promise too, and not a festival with the same number" {
  japan = entry_in(:japan, "2027-07-01", requires: :national, progress: sent(:confirmed))
  pack = pack_of([entry_in(:spain, "2027-06-01", requires: :national), japan], screenings: [
    cinema_night(:japan, "2027-05-01", is_confirmed: false),
  ])
  expect pairs(overlooking(pack, 2, :screening(1))) == ["Spain Shorts > Japan Shorts"]
  expect pairs(overlooking(pack, 2, :entry(1))) == ["Cinema night > Japan Shorts"]
}
