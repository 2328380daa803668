import time { Date }
import ./countries { Country }
import ./entry { Entry, Progress, Status, Submission }
import ./festival { Deadline, Festival }
import ./film { Film, Screening }
import ./pack { Opened, Pack }
import ./premiere { Definition, Premiere, Source }

pub fn day(text: Str) -> Date { Date.parse(text) else panic("{text} isn't a date") }

pub fn shifted(date: Date, days: Int) -> Date { date.plus_days(days) else panic("out of range") }

pub fn today() -> Date { day("2027-01-09") }

pub fn irish_film() -> Film {
  Film { title: "Low Tide", home: :ireland, minutes: 15, completed: day("2026-11-01") }
}

// It runs for five days. It invites 30 days before it opens, and wants an answer in a week.
pub fn festival_in(country: Country, opens: Str, requires: Premiere = :world) -> Festival {
  Festival {
    name: "{country.label} Shorts",
    city: "Town",
    country,
    deadlines: [
      Deadline { tier: :early, day: day("2027-01-20"), fee: 19.99 },
      Deadline { tier: :late, day: day("2027-02-20"), fee: 40 },
    ],
    notifies: shifted(day(opens), -30),
    reply_by: shifted(day(opens), -23),
    opens: day(opens),
    closes: shifted(day(opens), 4),
    max_minutes: 15,
    completed_since: day("2026-11-01"),
    requires,
    definition: Definition { counted: [:festival, :public, :online] },
  }
}

pub fn sent(status: Status, slot: Date? = none) -> Progress {
  :sent(Submission { status, paid: 25, declared: :world, slot })
}

pub fn entry_in(
  country: Country,
  opens: Str,
  requires: Premiere = :world,
  progress: Progress = :chosen,
) -> Entry {
  Entry { festival: festival_in(country, opens, requires: requires), progress }
}

pub fn cinema_night(country: Country, date: Str, is_confirmed: Bool = true) -> Screening {
  Screening {
    name: "Cinema night",
    kind: :public,
    area: :within(country),
    day: day(date),
    is_confirmed,
  }
}

// The entries, and the screenings, are numbered from 1.
pub fn pack_of(entries: [Entry], screenings: [Screening] = []) -> Pack {
  var pack = Pack { film: irish_film() }
  for entry in entries { pack.add_entry(entry) }
  for screening in screenings { pack.add_screening(screening) }
  pack
}

// The pack once the festival with this id has made an exception for `source`.
pub fn overlooking(take pack: Pack, id: Int, source: Source) -> Pack {
  pack.overlook(pack.entries[id].event(id), pack.event(source) else panic("it's in the pack"))
  pack
}

// The pack once she has tried, on that date, to enter this festival's next edition.
pub fn moved_on(take pack: Pack, id: Int, date: Str) -> Pack {
  pack.enter_next_edition(Opened { id, was: pack.entries[id] }, day(date))
  pack
}
