// The festivals that a new pack starts with. Their names and rules are all invented. Their dates
// are counted from the day that the pack is started, so the season always lies ahead.
import time { Date }
import ./countries { Country }
import ./entry { Entry }
import ./festival { Deadline, Fee, Festival, Format, Percent }
import ./film { Film, Minutes }
import ./pack { Pack }
import ./premiere { Definition, Kind, Premiere }

pub table Listing | title: Str          | city: Str    | country: Country | format: Format {
  harbour_light   | "Harbour Light"     | "Cork"       | :ireland         | :cinema
  first_reel      | "First Reel"        | "Łódź"       | :poland          | :student
  lanterne        | "Lanterne d’Or"     | "Lyon"       | :france          | :cinema
  long_night      | "Long Night Shorts" | "Tromsø"     | :norway          | :cinema
  open_window     | "Open Window"       | "Utrecht"    | :netherlands     | :online
  ironworks       | "Ironworks"         | "Glasgow"    | :united_kingdom  | :cinema
  copper_sky      | "Copper Sky"        | "Tucson"     | :united_states   | :cinema
  bora            | "Premio Bora"       | "Trieste"    | :italy           | :cinema
  ten_below       | "Ten Below"         | "Hobart"     | :australia       | :cinema
  paper_crane     | "Paper Crane Week"  | "Kanazawa"   | :japan           | :cinema
  el_faro         | "Cortos del Faro"   | "Valparaíso" | :chile           | :cinema
  harmattan       | "Harmattan Shorts"  | "Accra"      | :ghana           | :cinema
}

table terms_of_entry(listing: Listing) -> (Premiere, Minutes, Fee, Percent) {
  // The premiere that's required, the longest film, the early fee and the student discount.
  :harbour_light => (:national, 20, 15, 20)
  :first_reel    => (:no_premiere, 30, 0, 0)
  :lanterne      => (:world, 15, 35, 0)
  :long_night    => (:international, 25, 22, 25)
  :open_window   => (:no_premiere, 20, 8, 50)
  :ironworks     => (:national, 30, 18, 30)
  :copper_sky    => (:continental, 40, 45, 10)
  :bora          => (:world, 20, 40, 0)
  :ten_below     => (:national, 10, 12, 0)
  :paper_crane   => (:continental, 25, 20, 50)
  :el_faro       => (:continental, 30, 10, 0)
  :harmattan     => (:national, 35, 6, 50)
}

table days(listing: Listing) -> (Int, Int, Int, Int, Int) {
  // The days until its last deadline, its invitations, the reply, its opening and its close.
  :harbour_light => (24, 58, 68, 94, 99)
  :first_reel    => (33, 72, 86, 112, 115)
  :lanterne      => (40, 80, 90, 130, 138)
  :long_night    => (66, 106, 118, 156, 161)
  :open_window   => (85, 125, 135, 166, 180)
  :ironworks     => (90, 140, 150, 184, 188)
  :copper_sky    => (104, 152, 166, 204, 211)
  :bora          => (120, 176, 184, 222, 229)
  :ten_below     => (140, 190, 200, 236, 238)
  :paper_crane   => (160, 208, 222, 252, 258)
  :el_faro       => (170, 220, 232, 266, 272)
  :harmattan     => (190, 240, 254, 284, 288)
}

fn definition(listing: Listing) -> Definition {
  in_cinemas: List<Kind> = [:festival, :student_festival, :public]
  for_anyone = in_cinemas + [Kind.online, :broadcast]
  match listing {
    :harbour_light | :ironworks | :ten_below | :first_reel | :open_window => Definition {
      counted: for_anyone,
    }
    :lanterne => Definition { counted: for_anyone, crowd_limit: 100 }
    :long_night => Definition { counted: [:festival, :public, :online, :broadcast] }
    :copper_sky => Definition { counted: for_anyone + [Kind.market] }
    :bora => Definition { counted: for_anyone + [Kind.degree_show, :market], crowd_limit: 80 }
    :paper_crane | :harmattan => Definition { counted: in_cinemas }
    :el_faro => Definition { counted: in_cinemas + [Kind.broadcast] }
  }
}

pub fn days_after(start: Date, count: Int) -> Date {
  start.plus_days(count) else panic("the calendar doesn't reach that far")
}

fn Listing.festival(self, start: Date) -> Festival {
  (requires, max_minutes, fee, student_discount) = terms_of_entry(self)
  (last_deadline, notifies, reply_by, opens, closes) = days(self)
  Festival {
    name: @title,
    city: @city,
    country: @country,
    format: @format,
    deadlines: [
      Deadline { tier: :early, day: days_after(start, last_deadline - 21), fee },
      Deadline { tier: :late, day: days_after(start, last_deadline), fee: fee + 10 },
    ],
    student_discount,
    notifies: days_after(start, notifies),
    reply_by: days_after(start, reply_by),
    opens: days_after(start, opens),
    closes: days_after(start, closes),
    max_minutes,
    completed_since: days_after(start, opens - 548),
    requires,
    definition: definition(self),
  }
}

// The id that this festival has in a new pack.
pub fn Listing.id(self) -> Int { Int(self) + 1 }

pub fn new_pack(take film: Film, today: Date) -> Pack {
  Pack {
    film,
    entries: Map.of(Listing.all, it => (it.id(), Entry { festival: it.festival(today) })),
  }
}
