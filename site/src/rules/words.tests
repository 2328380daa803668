import ./entry { Progress }
import ./example
import ./helpers { cinema_night, day, entry_in, pack_of, sent, today }
import ./pack { Pack }

fn sentences(pack: Pack) -> List<Text> { season.of(pack, today()).live_conflicts().map(conflict) }

test "the example's conflicts each name two events and a rule" {
  expect sentences(example.pack(today())) == [
    "Graduation showcase rules out Premio Bora. Premio Bora requires the world premiere, and counts earlier degree shows anywhere in the world.",
    "Harbour Light would rule out Lanterne d’Or. Lanterne d’Or requires the world premiere, and counts earlier festival screenings anywhere in the world.",
    "First Reel would rule out Lanterne d’Or. Lanterne d’Or requires the world premiere, and counts earlier student festivals anywhere in the world.",
    "Lanterne d’Or would rule out Long Night Shorts. Long Night Shorts requires the international premiere, and counts earlier festival screenings outside Ireland.",
    "Release on my channel would rule out Copper Sky. Copper Sky requires the North American premiere, and counts earlier open online releases in North America.",
  ]
}

test "a surprising conflict says why it's one" {
  pack = pack_of([entry_in(:ireland, "2027-06-01", requires: :international)], screenings: [
    cinema_night(:ireland, "2027-06-03"),
  ])
  expect sentences(pack) == [
    "Cinema night rules out Ireland Shorts. Ireland Shorts requires the international premiere, and counts earlier public screenings anywhere, since the film is from Ireland too. The dates overlap, so Cinema night may come first.",
  ]
}

test "a rule's territory is the festival's, and not the film's" {
  entries = [
    entry_in(:philippines, "2027-06-01", requires: :national),
    entry_in(:japan, "2027-05-01", requires: :continental),
  ]
  expect sentences(pack_of(entries, screenings: [cinema_night(:philippines, "2026-12-01")])) == [
    "Cinema night rules out Japan Shorts. Japan Shorts requires the Asian premiere, and counts earlier public screenings in Asia.",
    "Cinema night rules out Philippines Shorts. Philippines Shorts requires the national premiere, and counts earlier public screenings in the Philippines.",
  ]
}

// How an Irish film stands with a Japanese festival that requires no premiere, after one screening.
fn in_japan_after(shown_in: Country, progress: Progress) -> (Text, Text) {
  entry = entry_in(:japan, "2027-06-01", requires: :no_premiere, progress: progress)
  whole = season.of(pack_of([entry], screenings: [cinema_night(shown_in, "2026-12-01")]), today())
  verdict = whole.verdict(whole.outlooks[0])
  (standing(verdict, whole.outlooks[0]), headline(verdict, whole.outlooks[0]))
}

test in_japan_after {
  :ireland, :chosen         => ("International premiere", "You can claim the international premiere")
  :france, :chosen          => ("Asian premiere", "You can claim the Asian premiere")
  :india, :chosen           => ("National premiere", "You can claim the national premiere")
  :japan, :chosen           => ("No premiere needed", "No premiere needed")
  :ireland, sent(:rejected) => ("Over", "Over")
}

test "a confirmed festival reads as the premiere that's left for it" {
  expect [Country.ireland, :france, :india, :japan].map(
    it => in_japan_after(it, sent(:confirmed)).0
  )
    == [
      "Confirmed · International premiere",
      "Confirmed · Asian premiere",
      "Confirmed · National premiere",
      "Confirmed · No premiere",
    ]
}

test "a showing on the opening day only may come first" {
  pack = pack_of([entry_in(:spain, "2027-06-01")], screenings: [
    cinema_night(:spain, "2027-05-31"), cinema_night(:spain, "2027-06-01"),
  ])
  expect sentences(pack).map(it => it.ends_with("may come first.")) == [false, true]
}

test "a confirmed festival says what it can't be combined with" {
  pack = pack_of([
    entry_in(:spain, "2027-06-01"),
    entry_in(:france, "2027-07-01", progress: sent(:confirmed)),
  ])
  whole = season.of(pack, today())
  expect reasons(whole, whole.outlooks[1]) == ["It can’t be combined with Spain Shorts."]
  expect summary(whole) == "1 conflict can still be avoided."

  // Spain's last deadline has gone by now.
  later = season.of(pack, day("2027-02-21"))
  expect later.outlooks.flat_map(it => reasons(later, it))
    == whole.outlooks.flat_map(it => reasons(whole, it))
  expect summary(later) == "1 conflict can still be avoided."
  expect later.outlooks.map(it => quote(it.entry, pack.film, later.today))
    == ["No deadline can be met", "€25.00 paid"]

  var unticked = copy pack
  unticked.choose(1, false)
  settled = season.of(unticked, later.today)
  expect settled.outlooks.flat_map(it => reasons(settled, it))
    == ["Its last deadline has passed.", "It conflicts with nothing that’s still in your plans."]
  expect summary(settled) == "None of your festivals are in conflict."
}

test "dates and lists are no longer than they need to be" {
  expect dates(day("2027-06-01"), day("2027-06-01")) == "1 Jun 2027"
  expect dates(day("2027-06-01"), day("2027-06-05")) == "1–5 Jun 2027"
  expect dates(day("2027-12-30"), day("2028-12-31")) == "30 Dec 2027 – 31 Dec 2028"
  expect [list([]), list(["a"]), list(["a", "b", "c"])] == ["", "a", "a, b and c"]
}
