// What's in the form for a screening, which may be half filled.
import time { Date }
import unicode
import ./countries { Country }
import ./film { Screening }
import ./premiere { Area, Kind }

pub type Audience = Int where 0 <= it <= 1_000_000, "Give a whole number of people."

// A showing in a room has a `venue`. One that's watched at home is worldwide, unless it's
// `limited_to` a country. They're kept apart so that a venue is never mistaken for a geo-block.
pub data ScreeningDraft {
  name: Text = "",
  kind: Kind = :public,
  venue: Country,
  limited_to: Country? = none,
  day: Date? = none,
  audience: Audience? = none,
  is_confirmed: Bool = true,
}

pub fn ScreeningDraft.of(screening: Screening, home: Country) -> ScreeningDraft {
  country = if screening.area is :within(place) { some(place) } else { none }
  ScreeningDraft {
    name: screening.name,
    kind: screening.kind,
    venue: country else home,
    limited_to: if is_remote(screening.kind) { country } else { none },
    day: screening.day,
    audience: if screening.audience is some(people) { Audience.of(people) } else { none },
    is_confirmed: screening.is_confirmed,
  }
}

pub fn is_remote(kind: Kind) -> Bool { kind is :online | :locked_link | :broadcast }

pub fn ScreeningDraft.problem(self, today: Date) -> Text? {
  day = @day else return "Give the date."
  if @is_confirmed or day >= today { return none }
  "That day has passed. Mark it as confirmed if it went ahead, or choose a later date."
}

pub fn ScreeningDraft.screening(self, today: Date) -> Screening? {
  claim (result is none) == (@problem(today) is not none)

  // A screening that has already happened can't be passed off as a mere possibility.
  claim if result is some(screening) { screening.is_confirmed or screening.day >= today }

  // A fact is never refused, and what's saved is what she typed.
  claim if @is_confirmed and @day is not none { result is not none }
  claim if result is some(it) {
    it.kind == @kind and some(it.day) == @day and it.is_confirmed == @is_confirmed
  }

  claim if result is some(it) and @kind == :private {
    if @audience is some(people) {
      it.audience is some(saved) and saved == people
    } else {
      it.audience is none
    }
  }

  claim if result is some(it) {
    if @kind is not (:online | :locked_link | :broadcast) {
      it.area == :within(@venue)
    } else if @limited_to is some(country) {
      it.area == :within(country)
    } else {
      it.area == :worldwide
    }
  }

  if @problem(today) is not none { return none }
  day = try @day
  name = unicode.trim(@name)
  Screening {
    name: if name.is_empty() { @kind.label } else { name },
    kind: @kind,
    area: @area(),
    day,
    audience: if @kind == :private and @audience is some(people) { people } else { none },
    is_confirmed: @is_confirmed,
  }
}

fn ScreeningDraft.area(self) -> Area {
  if not is_remote(@kind) { return :within(@venue) }
  if @limited_to is some(country) { :within(country) } else { :worldwide }
}
