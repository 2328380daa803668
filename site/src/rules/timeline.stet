// Lays the season out as a chart, with a row for each festival or screening in order of date.
// Positions across the chart are percentages of its width.
import time { Date }
import ./conflicts { Conflict }
import ./outlook { Outlook }
import ./premiere { Event }
import ./season { Season }
import ./words

// The past is squeezed into a margin, so that an old screening doesn't crowd out what lies ahead.
pub const today_at = 8.0
const past_at = 3.0
const end_at = 98.0
const least_days = 90
const most_ticks = 12

pub data Scale { today: Date, last_day: Date }

pub fn Scale.at(self, day: Date) -> F64 {
  if day < @today { return past_at }
  span = max(least_days, time.days_between(@today, @last_day))
  today_at + (end_at - today_at) * F64(time.days_between(@today, day)) / F64(span)
}

pub data Tick { key day: Date, label: Text }

// The first of each month, or of every few months if there are many.
pub fn Scale.ticks(self) -> List<Tick> {
  months = max(least_days / 30, @today.year_month().months_until(@last_day.year_month()))
  step = months.ceil_div(most_ticks)
  var ticks = List<Tick>()
  for count in 1..=most_ticks {
    day = @today.with_day(1).plus_months(count * step) else break
    if @at(day) > end_at { break }
    shows_year = step > 1 or day.month == 1
    ticks.push(Tick {
      day,
      label: if shows_year { "{words.month(day)} {day.year}" } else { words.month(day) },
    })
  }

  ticks
}

// `outlook` is none for one of her own screenings.
pub data Row { event: Event, last_day: Date, outlook: Outlook? = none }

// An arrow that runs right along one row, and then turns to meet another.
pub data Link { conflict: Conflict, from_row: Int, to_row: Int, left: F64, right: F64 }

pub data Timeline { scale: Scale, rows: List<Row>, links: List<Link> }

pub fn of(season: Season) -> Timeline {
  var rows = season.pack.screenings.map((id, it) => Row { event: it.event(id), last_day: it.day })
  for outlook in season.chosen() {
    if season.verdict(outlook) == :over { continue }
    rows.push(Row {
      event: outlook.entry.event(outlook.id),
      last_day: outlook.occasion.last_day,
      outlook,
    })
  }

  rows.sort_by(row => row.event.day)
  scale = Scale {
    today: season.today,
    last_day: rows.map(row => row.last_day).max() else season.today,
  }

  Timeline { scale, rows, links: season.live_conflicts().map(it => link(it, rows, scale)) }
}

fn link(conflict: Conflict, rows: [Row], scale: Scale) -> Link {
  (from_row, to_row) = (row_of(conflict.earlier, rows), row_of(conflict.later, rows))
  middle = (scale.at(conflict.later.day) + scale.at(rows[to_row].last_day)) / 2.0
  left = scale.at(conflict.earlier.day)
  Link { conflict, from_row, to_row, left, right: max(left, middle) }
}

fn row_of(event: Event, rows: [Row]) -> Int {
  rows.find_where(row => row.event.source == event.source) else panic("every event has a row")
}
