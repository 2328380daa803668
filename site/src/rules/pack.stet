// Everything that the filmmaker has entered, and the facts and possibilities that it amounts to.
import time { Date }
import ./entry { Entry, Progress, Submission }
import ./festival { Fee, Festival }
import ./film { Film, Screening }
import ./premiere { Event, Premiere, Source }

// What she paid for an edition of a festival that has since moved on. It isn't kept in that
// festival's entry, since it's still paid if she removes that.
pub data EarlierFee { festival: Text, year: Int, paid: Fee }

pub data Pack {
  film: Film,
  screenings: Map<Int, Screening> = Map(),
  entries: Map<Int, Entry> = Map(),
  earlier_fees: List<EarlierFee> = [],
}

// Every showing of the film that has happened, will happen or might.
pub fn Pack.events(self) -> List<Event> {
  claim every id, screening in @screenings { result.has(screening.event(id)) }
  claim every id, entry in @entries {
    if entry.has_status(:confirmed) or entry.is_pending(@film) { result.has(entry.event(id)) }
  }

  // Nothing else is an event, and only what's confirmed is a fact.
  claim every event in result {
    match event.source {
      :screening(id) => @screenings.get(id) is some(screening)
        and event == screening.event(id)
        and event.is_fact == screening.is_confirmed
      :entry(id) => @entries.get(id) is some(entry)
        and event == entry.event(id)
        and if event.is_fact { entry.has_status(:confirmed) } else { entry.is_pending(@film) }
    }
  }

  var events = List<Event>()
  for id, screening in @screenings { events.push(screening.event(id)) }
  for id, entry in @entries {
    if entry.is_in_play(@film) { events.push(entry.event(id)) }
  }

  events
}

// A record's event, whether or not it's in play.
pub fn Pack.event(self, source: Source) -> Event? {
  match source {
    :screening(id) => (try @screenings.get(id)).event(id)
    :entry(id) => (try @entries.get(id)).event(id)
  }
}

// The premiere that the film can honestly claim at the festival with this id.
pub fn Pack.claim_at(self, id: Int) -> Premiere {
  require @entries.has(id)
  spec occasion = @entries[id].occasion(id, @film)
  claim every other, screening in @screenings {
    if screening.is_confirmed { not occasion.loses(result, screening.event(other)) }
  }

  claim every other, entry in @entries {
    if entry.has_status(:confirmed) { not occasion.loses(result, entry.event(other)) }
  }

  claim every better: Premiere {
    if Int(better) < Int(result) { not occasion.can_claim(better, @events()) }
  }

  // The same again for the world premiere, straight from what she entered, with no helper between.
  spec here = @entries[id].festival
  claim every _, screening in @screenings {
    if screening.is_confirmed
        and screening.day <= here.opens
        and here.definition.counted.has(screening.kind) {
      result != :world
    }
  }

  claim every other, entry in @entries {
    if other != id
        and entry.progress is :sent(sent)
        and sent.status == :confirmed
        and entry.festival.closes <= here.opens
        and here.definition.counted.has(entry.festival.format.kind) {
      result != :world
    }
  }

  // However many entries are pending, the world premiere is there until something is confirmed.
  claim if @screenings.all((_, screening) => not screening.is_confirmed)
      and @entries.all((other, entry) => other == id or not entry.has_status(:confirmed)) {
    result == :world
  }

  @entries[id].occasion(id, @film).best_claim(@events())
}

// The pack as it would be if this festival invited the film, and she said yes.
pub fn Pack.accepting(self, id: Int) -> Pack {
  claim result.film == @film and result.screenings == @screenings
  claim every other, entry in @entries {
    if other != id or entry.has_status(:confirmed) { result.entries.get(other) == entry }
  }

  claim if @entries.has(id) {
    result.entries.get(id) is some(entry)
      and entry.progress is :sent(sent)
      and sent.status == :confirmed
  }

  // A yes that's only supposed promises nothing, and keeps the festival's exceptions.
  claim if @entries.get(id) is some(entry) and not entry.has_status(:confirmed) {
    result.entries[id].promise() == :no_premiere and result.entries[id].overlooks == entry.overlooks
  }

  var pack = copy self
  if edit pack.entries.get(id) is some(entry) and not entry.has_status(:confirmed) {
    entry.progress = :sent(Submission { status: :confirmed, paid: 0, declared: :no_premiere })
  }

  pack
}

pub fn Pack.add_screening(edit self, take screening: Screening) {
  claim @screenings.size == old @screenings.size + 1 and @screenings.values().has(screening)
  claim every id, other in old @screenings { @screenings.get(id) == other }
  claim @has_the_lasting_exceptions_of(old self)

  // A backup that was edited by hand may have an exception for a record that isn't there.
  id = unused_id(@screenings.keys())
  @drop_exceptions_for(:screening(id))
  @screenings[id] = screening
}

pub fn Pack.remove_screening(edit self, id: Int) {
  claim not @screenings.has(id)
  claim @has_the_lasting_exceptions_of(old self)

  @drop_exceptions_for(:screening(id))
  _ = @screenings.swap_remove(id)
}

// A record as it was when its form was opened. By the time that's saved, another tab may have
// changed it, or given its id to a different one.
pub data Opened<T> { id: Int, was: T }

// Replaces the screening that was opened. If there's no such screening now, this one is added.
pub fn Pack.put_screening(edit self, opened: Opened<Screening>?, take screening: Screening) {
  // She never loses a screening that she wasn't looking at, or the one that she has just typed.
  claim every id, it in old @screenings {
    @screenings.get(id) == if opened == some(Opened { id, was: it }) { screening } else { it }
  }

  claim @screenings.values().has(screening)
  claim @has_the_lasting_exceptions_of(old self)

  if opened is some(it) and @screenings.get(it.id) == it.was {
    if screening.terms() != it.was.terms() { @drop_exceptions_for(:screening(it.id)) }
    @screenings[it.id] = screening
  } else {
    @add_screening(screening)
  }
}

pub fn Pack.add_entry(edit self, take entry: Entry) {
  claim @entries.size == old @entries.size + 1 and @entries.values().has(entry)
  claim every id, other in old @entries {
    @entries.get(id) is some(it) and it.festival == other.festival and it.progress == other.progress
  }

  claim @has_the_lasting_exceptions_of(old self)

  id = unused_id(@entries.keys())
  @drop_exceptions_for(:entry(id))
  @entries[id] = entry
}

pub fn Pack.remove_entry(edit self, id: Int) {
  claim not @entries.has(id)
  claim @has_the_lasting_exceptions_of(old self)

  @drop_exceptions_for(:entry(id))
  _ = @entries.swap_remove(id)
}

// Changes the rules of the festival that was opened. If there's no such festival now, this one is
// added, and chosen.
pub fn Pack.put_festival(edit self, opened: Opened<Festival>?, take festival: Festival) {
  claim every other, entry in old @entries { @entries.get(other)?.progress == some(entry.progress) }

  claim every id, entry in old @entries {
    @entries.get(id) is some(it)
      and it.festival
        == if opened == some(Opened { id, was: entry.festival }) {
          festival
        } else {
          entry.festival
        }
  }

  claim any _, entry in @entries { entry.festival == festival }
  claim @has_the_lasting_exceptions_of(old self)

  if opened is some(it) and @entries.get(it.id) is some(entry) and entry.festival == it.was {
    if festival.terms() != it.was.terms() { @drop_exceptions_for(:entry(it.id)) }
    @entries[it.id].festival = festival
  } else {
    @add_entry(Entry { festival, progress: :chosen })
  }
}

// An entry that has been sent stays chosen, since it can only be withdrawn.
pub fn Pack.choose(edit self, id: Int, is_chosen: Bool) {
  claim every other, entry in old @entries {
    if other != id or entry.progress is :sent(_) { @entries.get(other) == entry }
  }

  claim if old @entries.get(id) is some(entry) and entry.progress is not :sent(_) {
    @entries.get(id) == Entry { ..entry, progress: if is_chosen { :chosen } else { :listed } }
  }

  if edit @entries.get(id) is some(entry) and entry.submission() is none {
    entry.progress = if is_chosen { :chosen } else { :listed }
  }
}

pub fn Pack.set_progress(edit self, id: Int, progress: Progress) {
  claim @film == old @film and @screenings == old @screenings
  claim @entries.keys() == old @entries.keys()
  claim every other, entry in old @entries {
    @entries.get(other) == if other == id { Entry { ..entry, progress } } else { entry }
  }

  if edit @entries.get(id) is some(entry) { entry.progress = progress }
}

// Moves a festival on to its next edition, which is chosen and not sent yet. If it has none, or
// another tab has changed the entry since she saw it, nothing happens.
pub fn Pack.enter_next_edition(edit self, seen: Opened<Entry>, today: Date) {
  spec edition = seen.was.festival.next_edition(today)
  spec moves_on = old @entries.get(seen.id) == seen.was
    and not seen.was.has_status(:confirmed)
    and edition is not none
  claim if moves_on {
    @entries.get(seen.id) is some(it) and some(it.festival) == edition and it.progress == :chosen
  } else {
    identical(self, old self)
  }

  // No exception passes to the next edition, whether it gave it or got it, and no other is dropped.
  claim every id, entry in old @entries {
    every source: Source {
      @entries[id].overlooks.has(source)
        == (entry.overlooks.has(source)
          and not (moves_on and (id == seen.id or source == :entry(seen.id))))
    }
  }

  claim @total_paid() == old @total_paid()
  claim @film == old @film and @screenings == old @screenings
  claim @entries.size == old @entries.size
  claim every other, entry in old @entries {
    if other != seen.id {
      @entries.get(other) is some(it)
        and it.festival == entry.festival
        and it.progress == entry.progress
    }
  }

  // No fact or promise is erased, so no premiere that was spent can be claimed again.
  claim every event in old @events() {
    if event.is_fact { @events().has(event) }
  }

  claim every other, entry in old @entries { @entries[other].promise() == entry.promise() }

  if @entries.get(seen.id) != seen.was { return }
  next = seen.was.next_edition(today) else return
  @replace_edition(seen.id, next)
  @drop_exceptions_for(:entry(seen.id))
  prove every other, entry in old @entries {
    if entry.has_status(:confirmed) {
      @entries[other].has_status(:confirmed) and @entries[other].event(other) == entry.event(other)
    }
  }
}

fn Pack.replace_edition(edit self, id: Int, take next: Festival) {
  require @entries.has(id)
  claim @total_paid() == old @total_paid()
  claim @film == old @film and @screenings == old @screenings
  claim @entries.keys() == old @entries.keys()
  claim every other, entry in old @entries {
    @entries.get(other) is some(it)
      and identical(
        it,
        if other == id { Entry { festival: next, progress: :chosen } } else { entry },
      )
  }

  edit entry = @entries[id]
  if entry.submission() is some(sent) {
    @earlier_fees.push(EarlierFee {
      festival: entry.festival.name,
      year: entry.festival.opens.year,
      paid: sent.paid,
    })
  }

  entry = Entry { festival: next, progress: :chosen }
}

// In cents, for every edition of every festival.
pub spec fn Pack.total_paid(self) -> Int {
  @entries.values().sum(it => if it.progress is :sent(sent) { sent.paid.units } else { 0 })
    + @earlier_fees.sum(it => it.paid.units)
}

// Records that `festival` will overlook `other`. Both are as she saw them, so if another tab has
// changed either since, nothing is recorded.
pub fn Pack.overlook(edit self, festival: Event, other: Event) {
  spec is_current = old @event(festival.source) == festival and old @event(other.source) == other
  claim @is_the_same_but_for_exceptions(old self)
  claim every id, entry in old @entries {
    every source: Source {
      @entries[id].overlooks.has(source)
        == (entry.overlooks.has(source)
          or (is_current and festival.source == :entry(id) and other.source == source))
    }
  }

  if @event(festival.source) != festival or @event(other.source) != other { return }
  if festival.source is :entry(id) { @entries[id].overlooks.add(other.source) }
}

pub fn Pack.take_back(edit self, id: Int, overlooked: Source) {
  claim @is_the_same_but_for_exceptions(old self)
  claim every other, entry in old @entries {
    every source: Source {
      @entries[other].overlooks.has(source)
        == (entry.overlooks.has(source) and not (other == id and source == overlooked))
    }
  }

  if edit @entries.get(id) is some(entry) { entry.overlooks.swap_remove(overlooked) }
}

fn Pack.drop_exceptions_for(edit self, dropped: Source) {
  claim @is_the_same_but_for_exceptions(old self) and @entries.size == old @entries.size
  claim @total_paid() == old @total_paid()
  claim every id, entry in old @entries {
    every source: Source {
      @entries[id].overlooks.has(source) == (entry.overlooks.has(source) and source != dropped)
    }
  }

  for _, edit entry in @entries { entry.overlooks.swap_remove(dropped) }
}

// Whether each festival has kept just those of its exceptions whose events stand as they stood. So
// a record that's new has none.
spec fn Pack.has_the_lasting_exceptions_of(self, before: Pack) -> Bool {
  every id, entry in before.entries {
    every source: Source {
      if @entries.get(id) is some(now) and (@has(source) or before.has(source)) {
        now.overlooks.has(source) == (entry.overlooks.has(source) and @stands_as_in(before, source))
      }
    }
  }
}

spec fn Pack.has(self, source: Source) -> Bool {
  match source {
    :screening(id) => @screenings.has(id)
    :entry(id) => @entries.has(id)
  }
}

spec fn Pack.stands_as_in(self, before: Pack, source: Source) -> Bool {
  match source {
    :screening(id) => @screenings.get(id) is some(now)
      and before.screenings.get(id) is some(was)
      and now.kind == was.kind
      and now.area == was.area
      and now.audience == was.audience
      and now.day == was.day
    :entry(id) => @entries.get(id) is some(now)
      and before.entries.get(id) is some(was)
      and now.festival.format == was.festival.format
      and now.festival.country == was.festival.country
      and now.festival.opens == was.festival.opens
  }
}

// The events that this festival overlooks, in order of date.
pub fn Pack.overlooked_by(self, entry: Entry) -> List<Event> {
  claim every source in entry.overlooks {
    if @event(source) is some(event) { result.has(event) }
  }

  claim every event in result { entry.overlooks.has(event.source) }

  entry.overlooks.filter_map(source => @event(source)).sorted_by(event => event.day)
}

pub spec fn Pack.is_the_same_but_for_exceptions(self, other: Pack) -> Bool {
  @film == other.film
    and @screenings == other.screenings
    and @earlier_fees == other.earlier_fees
    and (every id, _ in other.entries { @entries.has(id) })
    and every id, entry in @entries {
      other.entries.get(id) is some(it)
        and it.festival == entry.festival
        and it.progress == entry.progress
    }
}

// An exception never changes which premiere she can claim, at any festival.
pub proof fn exceptions_change_no_claim(pack: Pack, other: Pack, id: Int) {
  require pack.is_the_same_but_for_exceptions(other) and pack.entries.has(id)
  claim pack.claim_at(id) == other.claim_at(id)
  claim every level: Premiere {
    pack.entries[id].occasion(id, pack.film).can_claim(level, pack.events())
      == other.entries[id].occasion(id, other.film).can_claim(level, other.events())
  }

  exceptions_change_no_event(pack, other)
  prove pack.entries[id].occasion(id, pack.film) == other.entries[id].occasion(id, other.film)
  prove every level: Premiere {
    pack.entries[id].occasion(id, pack.film).can_claim(level, pack.events())
      == pack.entries[id].occasion(id, pack.film).can_claim(level, other.events())
  }
}

pub proof fn exceptions_change_no_event(pack: Pack, other: Pack) {
  require pack.is_the_same_but_for_exceptions(other)
  claim every event in pack.events() { other.events().has(event) }
  claim every event in other.events() { pack.events().has(event) }

  prove every id, entry in pack.entries {
    entry.event(id) == other.entries[id].event(id)
      and entry.is_in_play(pack.film) == other.entries[id].is_in_play(other.film)
  }
}

fn unused_id(ids: [Int]) -> Int {
  claim not ids.has(result)

  var id = ids.size + 1
  while ids.has(id) { id += 1 }
  id
}
