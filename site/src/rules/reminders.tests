import ./film { Film }
import ./helpers { cinema_night, day, entry_in, irish_film, pack_of, sent, today }
import ./pack { Pack }

test "nothing is overdue until the day after it's due" {
  waiting = pack_of([entry_in(:spain, "2027-06-01", progress: sent(:waiting))])
  expect of(season.of(waiting, day("2027-05-02"))) == []
  expect of(season.of(waiting, day("2027-05-03")))
    == ["Spain Shorts was due to send its news on 2 May 2027. Update the entry once you’ve heard."]

  invited = pack_of([entry_in(:spain, "2027-06-01", progress: sent(:invited))])
  expect of(season.of(invited, day("2027-05-09"))) == []
  expect of(season.of(invited, day("2027-05-10")))
    == ["Your answer to Spain Shorts was due on 9 May 2027. If you said yes, mark it as confirmed."]
}

test "an idea whose day has passed is asked about" {
  pack = pack_of([], screenings: [cinema_night(:ireland, "2027-01-09", is_confirmed: false)])
  expect of(season.of(pack, today())) == []
  expect of(season.of(pack, day("2027-01-10"))) == [
    "Did Cinema night go ahead on 9 Jan 2027? Confirm it or remove it before you send another entry.",
  ]
}

test "she's told to withdraw an entry that would break an agreement, and only for that reason" {
  pack = pack_of([
    entry_in(:spain, "2027-06-01", progress: sent(:waiting)),
    entry_in(:france, "2027-07-01", requires: :continental),
    entry_in(:japan, "2027-08-01", requires: :international, progress: sent(:confirmed)),
  ])
  expect of(season.of(pack, today())) == [
    "Withdraw from Spain Shorts, or ask Japan Shorts for an exception. Spain Shorts would break your agreement with Japan Shorts. Japan Shorts requires the international premiere, and counts earlier festival screenings outside Ireland.",
  ]
}

test "an entry that would break two agreements needs an exception from each" {
  pack = pack_of([
    entry_in(:spain, "2027-06-01", progress: sent(:waiting)),
    entry_in(:france, "2027-07-01", requires: :continental, progress: sent(:confirmed)),
    entry_in(:japan, "2027-06-15", requires: :national, progress: sent(:confirmed)),
    entry_in(:italy, "2027-06-10", requires: :continental),
  ])
  expect of(season.of(pack, today()))[0].cut('.').0
    == "Withdraw from Spain Shorts, or ask each of France Shorts and Japan Shorts for an exception"
}

test "she's told to withdraw an entry once the film is too long for it" {
  var pack = pack_of([entry_in(:spain, "2027-06-01", progress: sent(:waiting))])
  pack.film.seconds = 1
  expect of(season.of(pack, today())) == [
    "Withdraw from Spain Shorts, or ask Spain Shorts for an exception. The limit is 15 min, and the film runs 15 min 1 s.",
  ]
}

test "a film needs each of its title, its length and its completion date" {
  for film in [
    Film { ..irish_film(), title: " " },
    Film { ..irish_film(), minutes: 0 },
    Film { ..irish_film(), completed: none },
  ] {
    expect of(season.of(Pack { film }, today())) == [
      "Give the film’s title, length and completion date, so that it can be checked against each festival’s limits.",
    ]
  }
}

test "an untrue claim is flagged even if she also has to ask for an exception" {
  var pack = pack_of(
    [entry_in(:spain, "2027-06-01", requires: :national, progress: sent(:waiting))],
    screenings: [cinema_night(:ireland, "2026-12-01")],
  )
  pack.film.seconds = 1
  expect of(season.of(pack, today())) == [
    "Withdraw from Spain Shorts, or ask Spain Shorts for an exception. The limit is 15 min, and the film runs 15 min 1 s.",
    "Spain Shorts was offered the world premiere, but it counts Cinema night as earlier. Tell them that you can claim the international premiere.",
  ]
}

test "a confirmed entry's reminder names each limit that isn't met, until its screening has passed" {
  var entry = entry_in(:spain, "2027-06-01", progress: sent(:confirmed, slot: day("2027-06-03")))
  entry.festival.format = :student
  var pack = pack_of([entry])
  pack.film = Film {
    ..irish_film(),
    seconds: 1,
    completed: day("2026-10-31"),
    is_student_film: false,
  }

  expect of(season.of(pack, day("2027-06-03"))) == [
    "Tell Spain Shorts that the film no longer meets its limits. The limit is 15 min, and the film runs 15 min 1 s. It only takes films completed since 1 Nov 2026. It only takes student films.",
  ]
  expect of(season.of(pack, day("2027-06-04"))) == []
}
