import ./helpers { cinema_night, day, entry_in, pack_of, sent, today }

test "days are spaced evenly from today, and the past is in the margin" {
  scale = Scale { today: day("2027-01-01"), last_day: day("2027-06-30") }
  days = ["1999-01-01", "2027-01-01", "2027-04-01", "2027-06-30"]
  expect days.map(it => scale.at(day(it))) == [3.0, 8.0, 53.0, 98.0]
  expect scale.ticks().map(tick => tick.label) == ["Feb", "Mar", "Apr", "May", "Jun"]
}

test "there are never too many ticks, however far the chart reaches" (last_day: Date) {
  expect 2 <= Scale { today: today(), last_day }.ticks().size <= 12
}

test "an arrow joins the rows of its two events, and an entry that's over has no row" {
  entries = [
    entry_in(:france, "2027-07-01"),
    entry_in(:japan, "2027-05-01", progress: sent(:rejected)),
    entry_in(:spain, "2027-06-01", requires: :national),
  ]
  chart = of(season.of(pack_of(entries, screenings: [cinema_night(:chile, "2027-08-01")]), today()))
  expect chart.rows.map(row => row.event.name) == ["Spain Shorts", "France Shorts", "Cinema night"]
  expect chart.links.map(it => (it.from_row, it.to_row)) == [(0, 1)]
}
