// The film, and the showings that its maker arranges herself.
import time { Date }
import ./countries { Country }
import ./premiere { Area, Event, Kind }

pub const most_minutes = 999
pub const most_seconds = 59

pub type Minutes = Int where 0 <= it <= most_minutes, "Give a whole number of minutes, up to 999."
pub type Seconds = Int where 0 <= it <= most_seconds, "Give a number of seconds from 0 to 59."

pub data Film {
  title: Text = "",
  director: Text = "",
  school: Text = "",
  logline: Text = "",
  home: Country,
  minutes: Minutes = 0,
  seconds: Seconds = 0,
  completed: Date? = none,
  is_student_film: Bool = true,
}

pub fn Film.length_in_seconds(self) -> Int { @minutes * 60 + @seconds }

// Whether there's enough here to check the film against a festival's rules.
pub fn Film.is_described(self) -> Bool {
  not @title.is_blank() and @length_in_seconds() > 0 and @completed is not none
}

// A screening, a broadcast or an online release.
pub data Screening {
  name: Text,
  kind: Kind,
  area: Area,
  day: Date,
  audience: Size? = none,
  // False while it's only an idea.
  is_confirmed: Bool = true,
}

pub fn Screening.event(self, id: Int) -> Event {
  claim result.source == :screening(id) and result.name == @name and result.is_fact == @is_confirmed
  claim (result.kind, result.area, result.day, result.audience) == (@kind, @area, @day, @audience)

  Event {
    source: :screening(id),
    name: @name,
    kind: @kind,
    area: @area,
    day: @day,
    audience: @audience,
    is_fact: @is_confirmed,
  }
}
