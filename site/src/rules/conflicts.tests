import ./helpers { cinema_night, entry_in, pack_of, sent, today }

fn pairs(pack: Pack) -> List<Text> {
  find_all(pack).map(it => "{it.earlier.name} > {it.later.name}")
}

test "a conflict names both events and the rule" {
  pack = pack_of([entry_in(:france, "2027-07-01", requires: :continental)], screenings: [
    cinema_night(:ireland, "2026-12-01"),
  ])
  [conflict] = find_all(pack) else panic("there should be one")
  expect (conflict.earlier.name, conflict.later.name) == ("Cinema night", "France Shorts")
  expect conflict.requires == :continental and conflict.clause == :counts_kind(:public)
}

test "the earlier festival rules out the later, and not the other way round" {
  pack = pack_of([entry_in(:france, "2027-07-01"), entry_in(:spain, "2027-06-01")])
  expect pairs(pack) == ["Spain Shorts > France Shorts"]
}

test "festivals that share a day rule each other out" {
  pack = pack_of([entry_in(:france, "2027-06-05"), entry_in(:spain, "2027-06-01")])
  expect pairs(pack) == ["Spain Shorts > France Shorts", "France Shorts > Spain Shorts"]
}

test "there's no conflict outside the territory, without a requirement, or once an entry is over" {
  first = entry_in(:canada, "2027-06-01")
  expect pairs(pack_of([first, entry_in(:france, "2027-07-01", requires: :continental)])) == []
  expect pairs(pack_of([first, entry_in(:canada, "2027-07-01", requires: :no_premiere)])) == []
  expect pairs(pack_of([first, entry_in(:france, "2027-07-01", progress: sent(:rejected))])) == []
  expect pairs(pack_of([])) == []
}

test "accepting turns a possible conflict into a fact" {
  pack = pack_of([entry_in(:spain, "2027-06-01"), entry_in(:france, "2027-07-01")])
  expect find_all(pack).map(it => it.earlier.is_fact) == [false]
  expect find_all(pack.accepting(1)).map(it => it.earlier.is_fact) == [true]
  expect find_all(pack.accepting(2)).map(it => it.later.is_fact) == [true]
}
