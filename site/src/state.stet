// The pack that's open, which is saved in the browser. Other files change it by the functions here,
// so that every change can be undone.
import json { Json }
import locale
import storage
import time { Date }
import extra/undo
import ./rules/catalogue
import ./rules/entry { Entry, Progress }
import ./rules/example
import ./rules/festival { Festival }
import ./rules/film { Film, Screening }
import ./rules/pack { Opened, Pack }
import ./rules/premiere { Event, Source }
import ./rules/season as seasons

data Saved { pack: Pack, is_example: Bool = false }
Saved is Json

pub const storage_key = "entry-pack"

pub var today = local_today()

var history = undo.History<Saved>.new(max_steps: 100)

// A run of typing in one of the film's fields is undone in one step, and not a key at a time.
var is_editing_film = false

live store = storage.slot(storage_key, example_on(@today), on.outside_change: forget_history())

pub live pack = @store.value.pack
pub live season = seasons.of(@pack, @today)
pub live is_example = @store.value.is_example
pub live has_saved_work = @store.found is not none
pub live is_unreadable = @store.is_unreadable
pub live can_undo = @history.can_undo()
pub live can_redo = @history.can_redo()

pub fn put_screening(opened: Opened<Screening>?, screening: Screening) {
  save(saved => saved.pack.put_screening(opened, screening))
}

pub fn remove_screening(id: Int) { save(saved => saved.pack.remove_screening(id)) }

pub fn put_festival(opened: Opened<Festival>?, festival: Festival) {
  save(saved => saved.pack.put_festival(opened, festival))
}

pub fn remove_festival(id: Int) { save(saved => saved.pack.remove_entry(id)) }

pub fn choose(id: Int, is_chosen: Bool) { save(saved => saved.pack.choose(id, is_chosen)) }

pub fn set_progress(id: Int, progress: Progress) {
  save(saved => saved.pack.set_progress(id, progress))
}

// Returns false if another tab has changed the entry, so that it wasn't moved on.
pub fn enter_next_edition(seen: Opened<Entry>) -> Bool {
  (before, day) = (copy @pack, @today)
  save(saved => saved.pack.enter_next_edition(seen, day))
  @pack != before
}

// Returns false if another tab has changed either event, so that nothing was recorded.
pub fn overlook(festival: Event, other: Event) -> Bool {
  save(saved => saved.pack.overlook(festival, other))
  festival.source is :entry(id) and (@pack.entries.get(id)?.overlooks.has(other.source) else false)
}

pub fn take_back(id: Int, overlooked: Source) {
  save(saved => saved.pack.take_back(id, overlooked))
}

pub fn change_film(make_change: pure fn(edit Film)) {
  if not @is_editing_film { @history.record(@store.value) }
  @store.change(saved => make_change(edit saved.pack.film))
  @is_editing_film = true
}

pub fn leave_film_field() { @is_editing_film = false }

pub fn replace_pack(other: Pack) { save(saved => saved = Saved { pack: other }) }

pub fn start_afresh() {
  replace_pack(catalogue.new_pack(Film { home: @pack.film.home }, @today))
}

pub fn backup() -> Text { json.encode(@store.value) }

pub fn read_backup(text: Str) -> Pack? { json.try_decode<Saved>(text)?.pack }

pub fn keep_example() { save(saved => saved.is_example = false) }

fn save(make_change: pure fn(edit Saved)) {
  before = copy @store.value
  @store.change(saved => make_change(edit saved))
  if @store.value != before { @history.record(before) }
  @is_editing_film = false
}

pub fn undo_change() {
  var saved = copy @store.value
  if @history.undo(edit saved) { @store.set(saved) }
  @is_editing_film = false
}

pub fn redo_change() {
  var saved = copy @store.value
  if @history.redo(edit saved) { @store.set(saved) }
  @is_editing_film = false
}

// Undo must not erase what another tab has saved.
fn forget_history() {
  @history.clear()
  @is_editing_film = false
}

fn example_on(day: Date) -> Saved { Saved { pack: example.pack(day), is_example: true } }

fn local_today() -> Date { locale.local_date(Clock.now()) else time.date(Clock.now()) }

// Deadlines pass at midnight, even if the page has been left open.
task follow_the_date {
  loop {
    await sleep(1m)
    @today = local_today()
  }
}
