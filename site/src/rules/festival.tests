import ./helpers { day, festival_in, irish_film, today }

fn french() -> Festival { festival_in(:france, "2027-06-01") }

test "a film that's exactly at each limit can be sent" {
  expect french().obstacles(irish_film(), day("2027-02-20")) == []
}

test "a second too long, a day too old or a day too late is an obstacle" {
  expect french().obstacles(Film { ..irish_film(), seconds: 1 }, today()) == [:too_long]
  older = Film { ..irish_film(), completed: day("2026-10-31") }
  expect french().obstacles(older, today()) == [:too_old]
  expect french().obstacles(irish_film(), day("2027-02-21")) == [:missed_deadline]
}

test "a student festival takes only student films" {
  for_students = Festival { ..french(), format: :student }
  expect for_students.obstacles(irish_film(), today()) == []
  graduate = Film { ..irish_film(), is_student_film: false }
  expect for_students.obstacles(graduate, today()) == [:not_a_student_film]
}

test "the next deadline moves on the day after it's missed, in whatever order they're listed" {
  for festival in [french(), Festival { ..french(), deadlines: french().deadlines.reversed() }] {
    expect festival.next_deadline(irish_film(), day("2027-01-20"))?.tier == some(Tier.early)
    expect festival.next_deadline(irish_film(), day("2027-01-21"))?.tier == some(Tier.late)
  }
}

test "an unfinished film waits for a deadline that it can meet" {
  unfinished = Film { ..irish_film(), completed: day("2027-02-01") }
  expect french().next_deadline(unfinished, today())?.tier == some(Tier.late)
  too_late = Film { ..irish_film(), completed: day("2027-02-21") }
  expect french().obstacles(too_late, today()) == [:finished_too_late]
}

test "only a student film gets the discount" {
  festival = Festival { ..french(), student_discount: 25 }
  expect festival.fee(festival.deadlines[0], irish_film()) == 14.99
  graduate = Film { ..irish_film(), is_student_film: false }
  expect festival.fee(festival.deadlines[0], graduate) == 19.99
}

test "there's a next edition from the day after the last deadline, with only its dates changed" {
  expect french().next_edition(day("2027-02-20")) is none
  expect french().next_edition(day("2027-02-21")) == Festival {
    ..french(),
    deadlines: [
      Deadline { tier: :early, day: day("2028-01-20"), fee: 19.99 },
      Deadline { tier: :late, day: day("2028-02-20"), fee: 40 },
    ],
    notifies: day("2028-05-02"),
    reply_by: day("2028-05-09"),
    opens: day("2028-06-01"),
    closes: day("2028-06-05"),
    completed_since: day("2027-11-01"),
  }
}

fn leap_deadline_on(date: Str) -> Text {
  var festival = festival_in(:france, "2028-06-01")
  festival.deadlines[1].day = day("2028-02-29")
  "{festival.next_edition(day(date))?.deadlines[1].day else panic("it has passed")}"
}

test "a deadline on 29 February moves to the 28th only in a year that has no 29th" {
  expect leap_deadline_on("2028-03-01") == "2029-02-28"
  expect leap_deadline_on("2029-02-28") == "2029-02-28"
  expect leap_deadline_on("2029-03-01") == "2030-02-28"
  expect leap_deadline_on("2031-03-01") == "2032-02-29"
  expect leap_deadline_on("2032-02-29") == "2032-02-29"
}

test "a festival with no deadline, or at the end of the calendar, has no next edition" {
  expect Festival { ..french(), deadlines: [] }.next_edition(day("2027-02-21")) is none
  expect Festival { ..french(), closes: day("9999-06-01") }.next_edition(day("2027-02-21")) is none
}
