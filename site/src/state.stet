// The pack that's open, which is saved in the browser.
import json { Json }
import locale
import storage
import time { Date }
import ./rules/example
import ./rules/pack { Pack }
import ./rules/season as seasons

data Saved { pack: Pack, is_example: Bool = false }
Saved is Json

pub var today = local_today()

live store = storage.slot("entry-pack", example_on(@today))

pub live pack = @store.value.pack
pub live season = seasons.of(@pack, @today)
pub live is_example = @store.value.is_example

fn example_on(day: Date) -> Saved { Saved { pack: example.pack(day), is_example: true } }

fn local_today() -> Date { locale.local_date(Clock.now()) else time.date(Clock.now()) }

// Deadlines pass at midnight, even if the page has been left open.
task follow_the_date {
  loop {
    await sleep(1m)
    @today = local_today()
  }
}
