import ./helpers { cinema_night, day, entry_in, pack_of, sent }

fn only_letter(pack: Pack) -> Text {
  [conflict] = conflicts.find_all(pack) else panic("there should be one")
  write(conflict, pack)
}

test "a letter about a fact says that it's confirmed, and gives its day once that's known" {
  var pack = pack_of([
    entry_in(:spain, "2027-06-01", progress: sent(:confirmed, slot: day("2027-06-03"))),
    entry_in(:japan, "2027-07-01"),
  ])
  pack.film.title = " "
  expect only_letter(pack) == """
    Dear Japan Shorts,

    I am writing to ask for an exception for my film.

    It concerns Spain Shorts (Festival screening · Spain · 3 Jun 2027). It is confirmed.

    The rule is this: Japan Shorts requires the world premiere, and counts earlier festival screenings anywhere in the world.

    Because of it, the best that I could offer you is the Asian premiere. Would you be willing to overlook Spain Shorts?

    Yours sincerely,
    """
}

test "a letter about a promise offers what the facts would leave" {
  var japan = entry_in(:japan, "2027-07-01", requires: :no_premiere, progress: sent(:confirmed))
  if edit japan.progress is :sent(submission) { submission.declared = :continental }
  pack = pack_of([japan], screenings: [
    cinema_night(:ireland, "2026-12-01"),
    cinema_night(:india, "2027-05-01", is_confirmed: false),
  ])
  expect only_letter(pack).contains("Japan Shorts was promised the Asian premiere")
  expect only_letter(pack).contains("the best that I could offer you is the national premiere.")
}
