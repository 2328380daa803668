// What a change to the pack would cost, so that she can see it before she makes it.
import ./conflicts { Conflict }
import ./countries { Country }
import ./film { Film }
import ./outlook { Outlook }
import ./pack { Pack }
import ./premiere { Event, Premiere, Source }
import ./season { Season }

// An international premiere needn't include the continental one. So moving a screening home can
// lose that, even though the best premiere gets better.
pub type Loss = drops_to(Premiere) | loses(Premiere)

// A festival in play that has a premiere less to claim. If it's ruled out, it was before too.
pub data Downgrade { key id: Int, name: Text, host: Country, loss: Loss, is_ruled_out: Bool }

// A festival that she could enter but hasn't chosen, where a premiere is lost.
pub data Forfeit { key id: Int, name: Text, is_ruled_out: Bool }

// An exception that a change drops. The id and the name are those of the festival that gave it.
pub data Lapse { id: Int, festival: Text, overlooked: Event }

pub data Effects {
  // The live conflicts that leave her worse off than she was.
  setbacks: List<Conflict>,
  // Every other live conflict of a record that's being saved. It may be an old one, or a new one at
  // a festival that was ruled out already.
  other_conflicts: List<Conflict>,
  // The conflicts over a promise that the change turns into facts. They're in no season, since they
  // rule nothing out.
  broken_promises: List<Conflict>,
  downgrades: List<Downgrade>,
  forfeits: List<Forfeit>,
  // Like the downgrades and forfeits, these are in order of their festivals' opening days.
  lapses: List<Lapse>,
}

pub fn Effects.is_empty(self) -> Bool {
  @setbacks.is_empty()
    and @other_conflicts.is_empty()
    and @broken_promises.is_empty()
    and @downgrades.is_empty()
    and @forfeits.is_empty()
    and @lapses.is_empty()
}

// Whether the change breaks a promise, or brings a conflict in which one side is confirmed.
pub fn Effects.is_costly(self) -> Bool {
  not @broken_promises.is_empty() or @setbacks.any(it => it.has_confirmed_side())
}

// What it would cost to save a form that was opened on that record, and so get the pack `saved`.
pub fn of_saving(before: Season, saved: Pack, opened: Source?) -> Effects {
  // Neither that record nor one that's new looks safe while it's in conflict.
  claim every it in season.of(saved, before.today).live_conflicts() {
    if opened == some(it.earlier.source)
        or opened == some(it.later.source)
        or before.pack.event(it.earlier.source) is none
        or before.pack.event(it.later.source) is none {
      not result.is_empty() and result.setbacks.has(it) != result.other_conflicts.has(it)
    }
  }

  // The form saves the record that it was opened on, or adds one. If another tab has changed that
  // record meanwhile, it adds a copy, and then she's shown the conflicts of both.
  records = saved.events()
    .map(event => event.source)
    .filter(source => opened == source or before.pack.event(source) is none)
  after = season.of(saved, before.today)
  prove every it in after.conflicts { conflicts.find_all(saved).has(it) }
  prove every it in after.conflicts {
    saved.events().has(it.earlier) and saved.events().has(it.later)
  }

  between(before, after, records: records)
}

// `records` are those that a form is saving. A switch on Season saves none.
pub fn between(before: Season, after: Season, records: [Source] = []) -> Effects {
  // A record that's left in conflict never looks safe, however old the conflict is.
  claim every it in after.live_conflicts() {
    if records.has(it.earlier.source) or records.has(it.later.source) {
      not result.is_empty() and result.setbacks.has(it) != result.other_conflicts.has(it)
    }
  }

  // No festival is newly ruled out without a warning.
  claim every it in after.conflicts {
    if it.earlier.is_fact
        and not before.is_ruled_out(it.later.source)
        and not before.conflicts.any(
          known => known.earlier.is_fact and known.later.source == it.later.source
        ) {
      result.setbacks.has(it) and result.is_costly()
    }
  }

  // No change is all clear if it takes a premiere from a festival in play. That's a downgrade,
  // unless she's told that the change rules the festival out.
  claim every now in after.in_play() {
    every level: Premiere {
      if before.outlook(now.id) is some(was) and was.can_claim(level) and not now.can_claim(level) {
        not result.is_empty()
          and (result.downgrades.any(it => it.id == now.id)
            or (not was.is_ruled_out()
              and result.setbacks.any(
                it => it.earlier.is_fact and it.later.source == :entry(now.id)
              )))
      }
    }
  }

  // Nor is a change all clear just because she hasn't yet chosen the festival where it costs her.
  claim every now in after.outlooks {
    every level: Premiere {
      if now.entry.progress == :listed
          and now.obstacles.is_empty()
          and before.outlook(now.id) is some(was)
          and not was.is_ruled_out()
          and (now.is_ruled_out() or (was.can_claim(level) and not now.can_claim(level))) {
        not result.is_empty()
          and result.forfeits.any(it => it.id == now.id and it.is_ruled_out == now.is_ruled_out())
      }
    }
  }

  // No promise is broken without a warning, unless that festival overlooks the fact.
  claim every now in after.outlooks {
    every fact in now.spent_by(now.entry.promise()) {
      if is_newly_broken_by(fact, before, now, after.pack.film) {
        result.is_costly()
          and result.broken_promises.any(
            it => it.earlier == fact and it.later.source == :entry(now.id)
          )
      }
    }
  }

  // Nor is an exception dropped without one.
  claim every id, now in after.pack.entries {
    if before.pack.entries.get(id) is some(was) {
      every event in before.pack.overlooked_by(was) {
        now.overlooks.has(event.source)
          or result.lapses.has(Lapse { id, festival: now.festival.name, overlooked: event })
      }
    }
  }

  found = after.live_conflicts()
  setbacks = found.filter(it => is_setback(it, before))
  Effects {
    setbacks,
    other_conflicts: found
      .filter(it => records.has(it.earlier.source) or records.has(it.later.source))
      .filter(it => not is_setback(it, before)),
    broken_promises: broken_promises(before, after),
    downgrades: downgrades(before, after, setbacks),
    forfeits: forfeits(before, after),
    lapses: lapses_between(before.pack, after.pack)
      .sorted_by(it => after.pack.entries[it.id].festival.opens),
  }
}

// A conflict that she had before is no setback. Nor is one at a festival that's already ruled out,
// which can't be lost again unless it has been confirmed.
fn is_setback(conflict: Conflict, before: Season) -> Bool {
  if not conflict.later.is_fact and before.is_ruled_out(conflict.later.source) { return false }
  not before.conflicts.any(known => {
    known.earlier.source == conflict.earlier.source
      and known.later.source == conflict.later.source
      and known.earlier.is_fact == conflict.earlier.is_fact
      and known.later.is_fact == conflict.later.is_fact
  })
}

spec fn is_newly_broken_by(fact: Event, before: Season, now: Outlook, film: Film) -> Bool {
  occasion = now.entry.occasion(now.id, film)
  before.outlook(now.id) is some(was)
    and was.entry.promise() == now.entry.promise()
    and was.can_claim(was.entry.promise())
    and occasion.loses(now.entry.promise(), fact)
    and not occasion.loses(now.entry.festival.requires, fact)
    and not now.entry.overlooks.has(fact.source)
}

fn broken_promises(before: Season, after: Season) -> List<Conflict> {
  claim every now in after.outlooks {
    every it in broken_promises_to(now, before, after.pack.film) { result.has(it) }
  }

  after.outlooks.flat_map(now => broken_promises_to(now, before, after.pack.film))
}

// Each fact that breaks a promise which was true before, and doesn't break the requirement too.
fn broken_promises_to(now: Outlook, before: Season, film: Film) -> List<Conflict> {
  claim every fact in now.spent_by(now.entry.promise()) {
    if is_newly_broken_by(fact, before, now, film) {
      result.any(it => it.earlier == fact and it.later.source == :entry(now.id))
    }
  }

  promise = now.entry.promise()
  was = before.outlook(now.id) else return []
  if was.entry.promise() != promise or not was.can_claim(promise) { return [] }

  // Each is the conflict that it would have been as a possibility, with no fact against the
  // promise.
  now.spent_by(promise).filter_map(fact => {
    foretold = try conflicts.between(Event { ..fact, is_fact: false }, now.id, now.entry, film, [])
    if foretold.is_promised { Conflict { ..foretold, earlier: fact } } else { none }
  })
}

fn downgrades(before: Season, after: Season, setbacks: [Conflict]) -> List<Downgrade> {
  after.in_play().filter_map(now => {
    was = try before.outlook(now.id)
    lost = try best_lost(was, now)

    // If she's told that it's newly ruled out, that says enough.
    if not was.is_ruled_out()
        and setbacks.any(it => it.earlier.is_fact and it.later.source == :entry(now.id)) {
      return none
    }

    Downgrade {
      id: now.id,
      name: now.entry.festival.name,
      host: now.occasion.host,
      loss: if Int(now.premiere) > Int(was.premiere) {
        :drops_to(now.premiere)
      } else {
        :loses(lost)
      },
      is_ruled_out: now.is_ruled_out(),
    }
  })
}

fn forfeits(before: Season, after: Season) -> List<Forfeit> {
  after.outlooks.filter_map(now => {
    if now.entry.progress != :listed or not now.obstacles.is_empty() { return none }
    was = try before.outlook(now.id)

    // One that overlooked how its premiere was spent can be ruled out without losing another.
    if was.is_ruled_out() or (best_lost(was, now) is none and not now.is_ruled_out()) {
      return none
    }

    Forfeit { id: now.id, name: now.entry.festival.name, is_ruled_out: now.is_ruled_out() }
  })
}

// The exceptions that are dropped between two packs, in the pack's order of festivals.
pub fn lapses_between(before: Pack, after: Pack) -> List<Lapse> {
  claim every id, now in after.entries {
    if before.entries.get(id) is some(was) {
      every event in before.overlooked_by(was) {
        now.overlooks.has(event.source)
          or result.has(Lapse { id, festival: now.festival.name, overlooked: event })
      }
    }
  }

  var dropped = List<Lapse>()
  for id, now in after.entries {
    was = before.entries.get(id) else continue
    for event in before.overlooked_by(was) {
      if now.overlooks.has(event.source) { continue }
      dropped.push(Lapse { id, festival: now.festival.name, overlooked: event })
    }
  }

  dropped
}

fn best_lost(was: Outlook, now: Outlook) -> Premiere? {
  Premiere.all.first_where(level => was.can_claim(level) and not now.can_claim(level))
}
