// The pack that a first visit shows. It has one of each kind of trouble that the page can find.
import time { Date }
import ./catalogue { Listing, days_after }
import ./entry { Progress, Submission }
import ./festival { Fee }
import ./film { Film, Screening }
import ./pack { Pack }

pub fn pack(today: Date) -> Pack {
  var example = catalogue.new_pack(film(today), today)
  for screening in screenings(today) { example.add_screening(screening) }
  for listing in [Listing.first_reel, :long_night, :copper_sky, :bora, :paper_crane] {
    example.entries[listing.id()].progress = :chosen
  }

  example.entries[Listing.harbour_light.id()].progress = sent_for(12)
  example.entries[Listing.lanterne.id()].progress = sent_for(35)
  example
}

fn sent_for(paid: Fee) -> Progress {
  :sent(Submission { status: :waiting, paid, declared: :world })
}

fn film(today: Date) -> Film {
  Film {
    title: "The Salt Year",
    director: "Niamh Okafor",
    school: "Westquay School of Film",
    logline: "A ferryman’s daughter keeps the last crossing running for one passenger.",
    home: :ireland,
    minutes: 14,
    seconds: 32,
    completed: days_after(today, -70),
  }
}

fn screenings(today: Date) -> List<Screening> {
  [
    Screening {
      name: "Cast and crew night",
      kind: :private,
      area: :within(:ireland),
      day: days_after(today, -56),
      audience: 60,
    },
    Screening {
      name: "Graduation showcase",
      kind: :degree_show,
      area: :within(:ireland),
      day: days_after(today, -30),
    },
    Screening {
      name: "Release on my channel",
      kind: :online,
      area: :worldwide,
      day: days_after(today, 190),
      is_confirmed: false,
    },
  ]
}
