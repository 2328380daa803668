// What a premiere is, and what uses one up. Every other rule on the page is built on this file.
import time { Date }
import ./countries { Country }

// The premieres that a film can have, from the most prized to the least.
pub type Premiere = world | international | continental | national | no_premiere

pub table Kind     | label: Str            | plural: Str {
  festival         | "Festival screening"  | "festival screenings"
  student_festival | "Student festival"    | "student festivals"
  public           | "Public screening"    | "public screenings"
  degree_show      | "Degree show"         | "degree shows"
  private          | "Private screening"   | "private screenings"
  market           | "Industry market"     | "industry markets"
  online           | "Open online release" | "open online releases"
  locked_link      | "Password link"       | "password links"
  broadcast        | "TV broadcast"        | "TV broadcasts"
}

// Where people could watch the film.
pub type Area = worldwide | within(Country)

// The record in the pack that an event comes from.
pub type Source = screening(Int) | entry(Int)

// A time that the film was shown, will be shown, or might be.
pub data Event {
  key source: Source,
  name: Text,
  kind: Kind,
  area: Area,
  // The first day on which it could be seen.
  day: Date,
  audience: Size? = none,
  // False if it's only a possibility.
  is_fact: Bool,
}

// A festival's own idea of which earlier showings matter. If it has a `crowd_limit`, a private
// screening for more people than that counts too.
pub data Definition { counted: List<Kind>, crowd_limit: Size? = none }

// The part of a definition that makes an event count.
pub type Clause = counts_kind(Kind) | crowd_over(Size)

pub fn Definition.clause_for(self, kind: Kind, audience: Size?) -> Clause? {
  claim if @counted.has(kind) { result == some(Clause.counts_kind(kind)) }
  claim if kind != :private or @crowd_limit is none { (result is none) == not @counted.has(kind) }
  claim if kind == :private and not @counted.has(kind) and @crowd_limit is some(limit) {
    // An audience that nobody counted is taken to be over the limit.
    result
      == if audience is some(people) and people <= limit {
        none
      } else {
        some(Clause.crowd_over(limit))
      }
  }

  if @counted.has(kind) { return :counts_kind(kind) }
  if kind != :private { return none }
  limit = try @crowd_limit
  if audience is some(people) and people <= limit { return none }
  :crowd_over(limit)
}

// The film's screening at one festival, where a premiere might be claimed.
pub data Occasion {
  source: Source,
  // The festival's country, and the film's.
  host: Country,
  home: Country,
  // The last day on which the festival might show the film.
  last_day: Date,
  definition: Definition,
}

// Whether a showing in `area` is inside the territory that `premiere` is about. A film has no
// international premiere in its own country, so there that territory is the whole world.
pub fn Occasion.covers(self, premiere: Premiere, area: Area) -> Bool {
  claim if premiere == :world { result }
  claim if premiere == :no_premiere { not result }

  // A showing that the festival's own audience could have seen is inside every territory.
  claim if premiere != :no_premiere and (area == :worldwide or area == :within(@host)) { result }
  claim if area is :within(elsewhere) and elsewhere != @host {
    (if premiere == :national { not result })
      and (if premiere == :international { result == (elsewhere != @home) })
      and (if premiere == :continental { result == (elsewhere.continent == @host.continent) })
  }

  :within(country) = area else return premiere != :no_premiere
  match premiere {
    :world => true
    :international => country != @home or country == @host
    :continental => country.continent == @host.continent
    :national => country == @host
    :no_premiere => false
  }
}

// The premieres that there are to be had here.
pub fn Occasion.premieres(self) -> List<Premiere> {
  if @host == @home {
    [:world, :continental, :national]
  } else {
    [:world, :international, :continental, :national]
  }
}

// Nobody can tell which of two showings on one day is first, so each is earlier than the other.
pub fn Occasion.follows(self, event: Event) -> Bool {
  event.source != @source and event.day <= @last_day
}

pub fn Occasion.counts(self, event: Event) -> Bool {
  @follows(event) and @definition.clause_for(event.kind, event.audience) is not none
}

// Whether `event` uses up `premiere` here, if it takes place.
pub fn Occasion.loses(self, premiere: Premiere, event: Event) -> Bool {
  // The whole rule is spelled out here, so that a slip in a helper can't change the claims with it.
  spec is_a_crowd = event.kind == :private
    and @definition.crowd_limit is some(limit)
    and (if event.audience is some(people) { people > limit })
  claim result
    == (event.source != @source
      and event.day <= @last_day
      and (@definition.counted.has(event.kind) or is_a_crowd)
      and @covers(premiere, event.area))

  @counts(event) and @covers(premiere, event.area)
}

// Whether no fact has used up `premiere`.
pub fn Occasion.can_claim(self, premiere: Premiere, events: [Event]) -> Bool {
  claim result == every event in events {
    if @loses(premiere, event) { not event.is_fact }
  }

  not events.any(event => event.is_fact and @loses(premiere, event))
}

// The best premiere that can honestly be claimed, going by the facts.
pub fn Occasion.best_claim(self, events: [Event]) -> Premiere {
  claim every event in events {
    if event.is_fact { not @loses(result, event) }
  }

  // Only a fact takes a premiere away, so no better one is passed over without one.
  claim every better: Premiere {
    if Int(better) < Int(result) {
      any event in events { event.is_fact and @loses(better, event) }
    }
  }

  // These are the false claims that would get a film disqualified.
  claim every event in events {
    if event.is_fact
        and event.source != @source
        and event.day <= @last_day
        and @definition.counted.has(event.kind) {
      result != :world
        and (if event.area == :worldwide or event.area == :within(@host) { result == :no_premiere })
        and (if event.area != :within(@home) { result != :international })
    }
  }

  claim every event in events {
    if event.is_fact
        and event.source != @source
        and event.day <= @last_day
        and @definition.counted.has(event.kind) {
      if event.area is :within(country) and country.continent == @host.continent {
        result != :continental
      }
    }
  }

  claim if @host == @home { result != :international }

  if @can_claim(:world, events) { return :world }
  if @can_claim(:international, events) { return :international }
  if @can_claim(:continental, events) { return :continental }
  if @can_claim(:national, events) { return :national }
  :no_premiere
}
