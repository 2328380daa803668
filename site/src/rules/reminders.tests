import ./helpers { cinema_night, day, entry_in, pack_of, sent, today }

test "nothing is overdue until the day after it's due" {
  waiting = pack_of([entry_in(:spain, "2027-06-01", progress: sent(:waiting))])
  expect of(season.of(waiting, day("2027-05-02"))) == []
  expect of(season.of(waiting, day("2027-05-03")))
    == ["Spain Shorts was due to send its news on 2 May 2027. Update the entry once you’ve heard."]

  invited = pack_of([entry_in(:spain, "2027-06-01", progress: sent(:invited))])
  expect of(season.of(invited, day("2027-05-09"))) == []
  expect of(season.of(invited, day("2027-05-10")))
    == ["Your answer to Spain Shorts was due on 9 May 2027. If you said yes, mark it as confirmed."]
}

test "an idea whose day has passed is asked about" {
  pack = pack_of([], screenings: [cinema_night(:ireland, "2027-01-09", is_confirmed: false)])
  expect of(season.of(pack, today())) == []
  expect of(season.of(pack, day("2027-01-10"))) == [
    "Did Cinema night go ahead on 9 Jan 2027? Confirm it or remove it before you send another entry.",
  ]
}
