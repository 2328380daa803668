import ./helpers { cinema_night, today }

test "opening a screening's form and saving it changes nothing" (kind: Kind, country: Country) {
  screening = Screening { ..cinema_night(country, "2027-05-01"), kind }
  expect ScreeningDraft.of(screening, :ireland).screening(today()) == screening
}

test "a screening that's changed to an online release isn't limited to its old venue's country" {
  var draft = ScreeningDraft.of(cinema_night(:france, "2027-05-01"), :ireland)
  draft.kind = :online
  expect draft.screening(today())?.area == some(Area.worldwide)
}

test "a screening's form keeps its audience, and doesn't turn an idea into a fact" (
  people: u16,
  is_confirmed: Bool,
) {
  screening = Screening {
    ..cinema_night(:france, "2027-05-01"),
    kind: :private,
    audience: Size(people),
    is_confirmed,
  }

  expect ScreeningDraft.of(screening, :ireland).screening(today()) == screening
}
