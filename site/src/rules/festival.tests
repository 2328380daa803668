import ./helpers { day, festival_in, irish_film, today }

fn french() -> Festival { festival_in(:france, "2027-06-01") }

test "a film that's exactly at each limit can be sent" {
  expect french().obstacles(irish_film(), day("2027-02-20")) == []
}

test "a second too long, a day too old or a day too late is an obstacle" {
  expect french().obstacles(Film { ..irish_film(), seconds: 1 }, today()) == [:too_long]
  older = Film { ..irish_film(), completed: day("2026-10-31") }
  expect french().obstacles(older, today()) == [:too_old]
  expect french().obstacles(irish_film(), day("2027-02-21")) == [:missed_deadline]
}

test "a student festival takes only student films" {
  for_students = Festival { ..french(), format: :student }
  expect for_students.obstacles(irish_film(), today()) == []
  graduate = Film { ..irish_film(), is_student_film: false }
  expect for_students.obstacles(graduate, today()) == [:not_a_student_film]
}

test "the next deadline moves on the day after it's missed, in whatever order they're listed" {
  for festival in [french(), Festival { ..french(), deadlines: french().deadlines.reversed() }] {
    expect festival.next_deadline(irish_film(), day("2027-01-20"))?.tier == some(Tier.early)
    expect festival.next_deadline(irish_film(), day("2027-01-21"))?.tier == some(Tier.late)
  }
}

test "an unfinished film waits for a deadline that it can meet" {
  unfinished = Film { ..irish_film(), completed: day("2027-02-01") }
  expect french().next_deadline(unfinished, today())?.tier == some(Tier.late)
  too_late = Film { ..irish_film(), completed: day("2027-02-21") }
  expect french().obstacles(too_late, today()) == [:finished_too_late]
}

test "only a student film gets the discount" {
  festival = Festival { ..french(), student_discount: 25 }
  expect festival.fee(festival.deadlines[0], irish_film()) == 14.99
  graduate = Film { ..irish_film(), is_student_film: false }
  expect festival.fee(festival.deadlines[0], graduate) == 19.99
}
