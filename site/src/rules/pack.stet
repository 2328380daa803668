// Everything that the filmmaker has entered, and the facts and possibilities that it amounts to.
// The ways to change it are in pack/.
import time { Date }
import ./countries { Country }
import ./entry { Entry, Progress, Submission }
import ./festival { Fee, Festival, Format }
import ./film { Film, Screening }
import ./premiere { Area, Event, Kind, Premiere, Source }

part pack/editing, pack/editions, pack/exceptions, pack/exception_specs

// What she paid for an edition of a festival that has since moved on. It isn't kept in that
// festival's entry, since it's still paid if she removes that.
pub data EarlierFee { festival: Text, year: Int, paid: Fee }

pub data Pack {
  film: Film,
  screenings: Map<Int, Screening> = Map(),
  entries: Map<Int, Entry> = Map(),
  earlier_fees: List<EarlierFee> = [],
}

// Every showing of the film that has happened, will happen or might.
pub fn Pack.events(self) -> List<Event> {
  claim every id, screening in @screenings { result.has(screening.event(id)) }
  claim every id, entry in @entries {
    if entry.has_status(:confirmed) or entry.is_pending(@film) { result.has(entry.event(id)) }
  }

  // Nothing else is an event, and only what's confirmed is a fact.
  claim every event in result {
    match event.source {
      :screening(id) => @screenings.get(id) is some(screening)
        and event == screening.event(id)
        and event.is_fact == screening.is_confirmed
      :entry(id) => @entries.get(id) is some(entry)
        and event == entry.event(id)
        and if event.is_fact { entry.has_status(:confirmed) } else { entry.is_pending(@film) }
    }
  }

  var events = List<Event>()
  for id, screening in @screenings { events.push(screening.event(id)) }
  for id, entry in @entries {
    if entry.is_in_play(@film) { events.push(entry.event(id)) }
  }

  events
}

// A record's event, whether or not it's in play.
pub fn Pack.event(self, source: Source) -> Event? {
  match source {
    :screening(id) => (try @screenings.get(id)).event(id)
    :entry(id) => (try @entries.get(id)).event(id)
  }
}

// The premiere that the film can honestly claim at the festival with this id.
pub fn Pack.claim_at(self, id: Int) -> Premiere {
  require @entries.has(id)
  spec occasion = @entries[id].occasion(id, @film)
  claim every other, screening in @screenings {
    if screening.is_confirmed { not occasion.loses(result, screening.event(other)) }
  }

  claim every other, entry in @entries {
    if entry.has_status(:confirmed) { not occasion.loses(result, entry.event(other)) }
  }

  claim every better: Premiere {
    if Int(better) < Int(result) { not occasion.can_claim(better, @events()) }
  }

  // The same again for the world premiere, straight from what she entered, with no helper between.
  spec here = @entries[id].festival
  claim every _, screening in @screenings {
    if screening.is_confirmed
        and screening.day <= here.opens
        and here.definition.counted.has(screening.kind) {
      result != :world
    }
  }

  claim every other, entry in @entries {
    if other != id
        and entry.progress is :sent(sent)
        and sent.status == :confirmed
        and entry.festival.closes <= here.opens
        and here.definition.counted.has(entry.festival.format.kind) {
      result != :world
    }
  }

  // However many entries are pending, the world premiere is there until something is confirmed.
  claim if @screenings.all((_, screening) => not screening.is_confirmed)
      and @entries.all((other, entry) => other == id or not entry.has_status(:confirmed)) {
    result == :world
  }

  @entries[id].occasion(id, @film).best_claim(@events())
}

// The pack as it would be if this festival invited the film, and she said yes.
pub fn Pack.accepting(self, id: Int) -> Pack {
  claim result.film == @film and result.screenings == @screenings
  claim every other, entry in @entries {
    if other != id or entry.has_status(:confirmed) { result.entries.get(other) == entry }
  }

  claim if @entries.has(id) {
    result.entries.get(id) is some(entry)
      and entry.progress is :sent(sent)
      and sent.status == :confirmed
  }

  // A yes that's only supposed promises nothing, and keeps the festival's exceptions.
  claim if @entries.get(id) is some(entry) and not entry.has_status(:confirmed) {
    result.entries[id].promise() == :no_premiere and result.entries[id].overlooks == entry.overlooks
  }

  var pack = copy self
  if edit pack.entries.get(id) is some(entry) and not entry.has_status(:confirmed) {
    entry.progress = :sent(Submission { status: :confirmed, paid: 0, declared: :no_premiere })
  }

  pack
}

// In cents, for every edition of every festival.
pub spec fn Pack.total_paid(self) -> Int {
  @entries.values().sum(it => if it.progress is :sent(sent) { sent.paid.units } else { 0 })
    + @earlier_fees.sum(it => it.paid.units)
}
