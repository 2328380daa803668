import ./example
import ./helpers { cinema_night, day, entry_in, pack_of, today }
import ./pack { Pack }

fn sentences(pack: Pack) -> List<Text> { season.of(pack, today()).live_conflicts().map(conflict) }

test "the example's conflicts each name two events and a rule" {
  expect sentences(example.pack(today())) == [
    "Graduation showcase rules out Premio Bora. Premio Bora requires the world premiere, and counts earlier degree shows anywhere in the world.",
    "Harbour Light would rule out Lanterne d’Or. Lanterne d’Or requires the world premiere, and counts earlier festival screenings anywhere in the world.",
    "First Reel would rule out Lanterne d’Or. Lanterne d’Or requires the world premiere, and counts earlier student festivals anywhere in the world.",
    "Lanterne d’Or would rule out Long Night Shorts. Long Night Shorts requires the international premiere, and counts earlier festival screenings outside Ireland.",
    "Release on my channel would rule out Copper Sky. Copper Sky requires the North American premiere, and counts earlier open online releases in North America.",
  ]
}

test "a surprising conflict says why it's one" {
  pack = pack_of([entry_in(:ireland, "2027-06-01", requires: :international)], screenings: [
    cinema_night(:ireland, "2027-06-03"),
  ])
  expect sentences(pack) == [
    "Cinema night rules out Ireland Shorts. Ireland Shorts requires the international premiere, and counts earlier public screenings anywhere, since the film is from Ireland too. The dates overlap, so Cinema night may come first.",
  ]
}

test "dates and lists are no longer than they need to be" {
  expect dates(day("2027-06-01"), day("2027-06-01")) == "1 Jun 2027"
  expect dates(day("2027-06-01"), day("2027-06-05")) == "1–5 Jun 2027"
  expect dates(day("2027-12-30"), day("2028-12-31")) == "30 Dec 2027 – 31 Dec 2028"
  expect [list([]), list(["a"]), list(["a", "b", "c"])] == ["", "a", "a, b and c"]
}
