// A festival's dates, fees and rules.
import time { Date }
import ./countries { Country }
import ./film { Film, Minutes }
import ./premiere { Area, Definition, Kind, Premiere }

pub type Euros = Decimal(2)
pub type Fee = Euros where 0 <= it <= 10_000, "Give a fee from 0 to 10,000 euros."
pub type Percent = Int where 0 <= it <= 100, "Give a percentage from 0 to 100."

// `kind` is how a screening at such a festival looks to the others.
pub table Format | label: Str                        | kind: Kind {
  cinema         | "Festival in cinemas"             | :festival
  student        | "Festival for student films"      | :student_festival
  online         | "Online festival, open worldwide" | :online
}

pub table Tier | label: Str {
  early        | "Early"
  regular      | "Regular"
  late         | "Late"
}

pub data Deadline { tier: Tier, day: Date, fee: Fee }

pub data Festival {
  name: Text,
  city: Text,
  country: Country,
  format: Format = :cinema,
  deadlines: List<Deadline>,
  student_discount: Percent = 0,
  // It sends its invitations on one day, and needs an answer by another.
  notifies: Date,
  reply_by: Date,
  opens: Date,
  closes: Date,
  max_minutes: Minutes,
  completed_since: Date?,
  requires: Premiere,
  definition: Definition,
} where @opens <= @closes

pub fn Festival.area(self) -> Area {
  if @format == :online { :worldwide } else { :within(@country) }
}

// The first deadline that can still be met. A film can't be sent before it's finished. If two
// are on the same day, it's the cheaper.
pub fn Festival.next_deadline(self, film: Film, today: Date) -> Deadline? {
  claim (result is none) == not @deadlines.any(deadline => deadline.is_open(film, today))
  claim if result is some(next) {
    @deadlines.has(next) and next.is_open(film, today) and every other in @deadlines {
      if other.is_open(film, today) { next.day <= other.day }
    }
  }

  claim if result is some(next) { today <= next.day }
  claim if result is some(next) {
    every other in @deadlines {
      if other.day == next.day { next.fee <= other.fee }
    }
  }

  @deadlines
    .filter(deadline => deadline.is_open(film, today))
    .min_by(deadline => (deadline.day, deadline.fee))
}

pub fn Festival.last_deadline(self) -> Date? {
  claim (result is none) == @deadlines.is_empty()
  claim if result is some(last) {
    @deadlines.any(it => it.day == last) and @deadlines.all(it => it.day <= last)
  }

  @deadlines.max_by(it => it.day)?.day
}

// The festival with its dates moved on by the fewest whole years that leave it a deadline today or
// later. There's none until its last deadline has passed, or if the calendar ends first.
pub fn Festival.next_edition(self, today: Date) -> Festival? {
  claim if @deadlines.any(it => today <= it.day) { result is none }
  claim if @last_deadline() is some(last) and last < today {
    result is not none or @overruns_calendar(today.year - last.year + 1)
  }

  claim if result is some(next) {
    years = next.opens.year - @opens.year
    years >= 1
      and next.is_moved_on_from(self, years)
      and next.deadlines.any(it => today <= it.day)
      and every it in @deadlines {
        if years_after(it.day, years - 1) is some(sooner) { sooner < today }
      }
  }

  last = try @last_deadline()
  if today <= last { return none }
  years = today.year - last.year
  @moved_on(if today <= try years_after(last, years) { years } else { years + 1 })
}

fn Festival.moved_on(self, years: Int) -> Festival? {
  claim if result is some(next) { next.is_moved_on_from(self, years) }
  claim if years >= 0 { result is not none or @overruns_calendar(years) }

  var deadlines = List<Deadline>()
  for it in @deadlines {
    deadlines.push(Deadline { ..it, day: try years_after(it.day, years) })
  }

  Festival {
    ..self,
    deadlines,
    notifies: try years_after(@notifies, years),
    reply_by: try years_after(@reply_by, years),
    opens: try years_after(@opens, years),
    closes: try years_after(@closes, years),
    completed_since: if @completed_since is some(day) { try years_after(day, years) } else { none },
  }
}

// 29 February becomes the 28th in a year that has none.
fn years_after(day: Date, years: Int) -> Date? {
  claim (result is not none) == (0 <= day.year + years <= 9999)
  claim if result is some(moved) { is_years_after(moved, day, years) }

  day.plus_months(years * 12)
}

spec fn is_years_after(moved: Date, day: Date, years: Int) -> Bool {
  is_leap = moved.year % 4 == 0 and (moved.year % 100 != 0 or moved.year % 400 == 0)
  moved.year == day.year + years
    and moved.month == day.month
    and moved.day == if day.month == 2 and day.day == 29 and not is_leap { 28 } else { day.day }
}

// Every date is that many years later, and nothing else is different.
spec fn Festival.is_moved_on_from(self, was: Festival, years: Int) -> Bool {
  (@name, @city, @country, @format) == (was.name, was.city, was.country, was.format)
    and (@student_discount, @max_minutes) == (was.student_discount, was.max_minutes)
    and @requires == was.requires
    and @definition == was.definition
    and @deadlines.size == was.deadlines.size
    and (every at in 0..@deadlines.size {
      @deadlines[at].tier == was.deadlines[at].tier
        and @deadlines[at].fee == was.deadlines[at].fee
        and is_years_after(@deadlines[at].day, was.deadlines[at].day, years)
    })
    and is_years_after(@notifies, was.notifies, years)
    and is_years_after(@reply_by, was.reply_by, years)
    and is_years_after(@opens, was.opens, years)
    and is_years_after(@closes, was.closes, years)
    and if was.completed_since is some(day) {
      @completed_since is some(moved) and is_years_after(moved, day, years)
    } else {
      @completed_since is none
    }
}

spec fn Festival.overruns_calendar(self, years: Int) -> Bool {
  @deadlines.any(it => it.day.year + years > 9999)
    or max(max(@notifies.year, @reply_by.year), @closes.year) + years > 9999
    or (@completed_since is some(day) and day.year + years > 9999)
}

// The deadlines that she'd be quoted if she let `day` pass.
pub fn Festival.deadlines_after(self, day: Date, film: Film) -> List<Deadline> {
  @deadlines.filter(it => it.day > day).filter_map(it => @next_deadline(film, it.day))
}

fn Deadline.is_open(self, film: Film, today: Date) -> Bool {
  claim result == not (@day < today or (film.completed is some(completed) and @day < completed))

  today <= @day and (@day >= (film.completed else today))
}

// What this film pays at `deadline`. A discounted fee is rounded down to the cent.
pub fn Festival.fee(self, deadline: Deadline, film: Film) -> Fee {
  claim result <= deadline.fee
  claim if not film.is_student_film { result == deadline.fee }
  claim if film.is_student_film {
    0 <= deadline.fee.units * (100 - @student_discount) - result.units * 100 < 100
  }

  if not film.is_student_film { return deadline.fee }
  Euros.units(deadline.fee.units * (100 - @student_discount) / 100)
}

// A reason, other than its premiere, that a festival won't take the film.
pub type Obstacle = too_long | too_old | not_a_student_film | missed_deadline | finished_too_late

// What's wrong with the film itself, whenever it's sent.
pub fn Festival.objections(self, film: Film) -> List<Obstacle> {
  claim result.has(:too_long) == (film.minutes * 60 + film.seconds > @max_minutes * 60)
  claim result.has(:too_old)
    == (film.completed is some(day) and @completed_since is some(first) and day < first)
  claim result.has(:not_a_student_film) == (@format == :student and not film.is_student_film)

  var found = List<Obstacle>()
  if film.length_in_seconds() > @max_minutes * 60 { found.push(:too_long) }
  if film.completed is some(day) and day < (@completed_since else day) { found.push(:too_old) }
  if @format == :student and not film.is_student_film { found.push(:not_a_student_film) }
  found
}

// Whether the film meets its limits and is finished by its last deadline, whether or not that has
// passed.
pub fn Festival.can_take(self, film: Film) -> Bool {
  claim result
    == (@objections(film).is_empty()
      and @last_deadline() is some(last)
      and not (film.completed is some(completed) and completed > last))

  @objections(film).is_empty() and @deadlines.any(it => it.is_open(film, it.day))
}

// Everything that stops the film from being sent now.
pub fn Festival.obstacles(self, film: Film, today: Date) -> List<Obstacle> {
  claim result.is_empty()
    == (@objections(film).is_empty() and @next_deadline(film, today) is not none)

  var found = @objections(film)
  if @next_deadline(film, today) is none {
    is_still_open = @deadlines.any(deadline => today <= deadline.day)
    found.push(if is_still_open { :finished_too_late } else { :missed_deadline })
  }

  found
}
