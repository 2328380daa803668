import ./helpers { cinema_night, entry_in, pack_of, today }
import ./pack { Pack }

fn declaration_for(pack: Pack) -> Text? {
  whole = season.of(pack, today())
  prepare(whole, whole.outlooks[0])?.declaration
}

test "a declaration names every premiere that's left, and no other" {
  pack = pack_of([entry_in(:france, "2027-07-01", requires: :national)], screenings: [
    cinema_night(:ireland, "2026-12-01"),
  ])
  expect declaration_for(pack)
    == "As of 9 Jan 2027, and by your own definition, this screening would be the international premiere and the national premiere of “Low Tide”."
}

test "a declaration owns up to a risk only if it touches a premiere that it names" {
  var pack = pack_of([entry_in(:japan, "2027-07-01", requires: :national)], screenings: [
    cinema_night(:france, "2026-12-01"),
    cinema_night(:ireland, "2027-03-01", is_confirmed: false),
  ])
  expect not (declaration_for(pack) else "").contains("not confirmed")
  pack.screenings[2].area = :within(:india)
  expect (declaration_for(pack) else "").contains("not confirmed")
}

test "a film with no premiere left says so, or gets no entry if one is required" {
  shown = [cinema_night(:france, "2026-12-01")]
  open_to_all = entry_in(:france, "2027-07-01", requires: :no_premiere)
  expect declaration_for(pack_of([open_to_all], screenings: shown))
    == "“Low Tide” is not offered as a premiere of any kind."
  expect declaration_for(pack_of([entry_in(:france, "2027-07-01")], screenings: shown)) is none
}
