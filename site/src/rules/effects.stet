// What a change to the pack would cost, so that she can see it before she makes it.
import ./conflicts { Conflict }
import ./countries { Country }
import ./film { Film }
import ./outlook { Outlook }
import ./premiere { Event, Premiere, Source }
import ./season { Season }

// An international premiere needn't include the continental one. So moving a screening home can
// lose that, even though the best premiere gets better.
pub type Loss = drops_to(Premiere) | loses(Premiere)

// A festival in play that has a premiere less to claim. If it's ruled out, it was before too.
pub data Downgrade { key id: Int, name: Text, host: Country, loss: Loss, is_ruled_out: Bool }

// A festival that she could enter but hasn't chosen, where a premiere is lost.
pub data Forfeit { key id: Int, name: Text, is_ruled_out: Bool }

// An exception that a change drops, by the names of the festival and of what it overlooked.
pub data Lapse { festival: Text, overlooked: Text }

pub data Effects {
  // The conflicts that the change brings, and then the others that the changed record is in.
  conflicts: List<Conflict>,
  remaining: List<Conflict>,
  // The conflicts over a promise that the change turns into facts. They're in no season, since they
  // rule nothing out.
  broken_promises: List<Conflict>,
  downgrades: List<Downgrade>,
  forfeits: List<Forfeit>,
  lapses: List<Lapse>,
}

pub fn Effects.is_empty(self) -> Bool {
  @conflicts.is_empty()
    and @remaining.is_empty()
    and @broken_promises.is_empty()
    and @downgrades.is_empty()
    and @forfeits.is_empty()
    and @lapses.is_empty()
}

// Whether the change breaks a promise, or brings a conflict in which one side is confirmed.
pub fn Effects.is_costly(self) -> Bool {
  not @broken_promises.is_empty() or @conflicts.any(it => it.earlier.is_fact or it.later.is_fact)
}

// `record` is the one whose form is open, if it's in the pack already.
pub fn between(before: Season, after: Season, record: Source? = none) -> Effects {
  // A record that's left in conflict never looks safe, however old the conflict is.
  claim every it in after.live_conflicts() {
    if record == some(it.earlier.source) or record == some(it.later.source) {
      not result.is_empty() and result.conflicts.has(it) != result.remaining.has(it)
    }
  }

  // Nor does one that's new.
  claim every it in after.live_conflicts() {
    if before.pack.event(it.earlier.source) is none or before.pack.event(it.later.source) is none {
      not result.is_empty() and result.conflicts.has(it) != result.remaining.has(it)
    }
  }

  // No festival is newly ruled out without a warning.
  claim every it in after.conflicts {
    if it.earlier.is_fact
        and not before.is_ruled_out(it.later.source)
        and not before.conflicts.any(
          known => known.earlier.is_fact and known.later.source == it.later.source
        ) {
      result.conflicts.has(it) and result.is_costly()
    }
  }

  // No change is all clear if it takes a premiere from a festival in play. That's a downgrade,
  // unless she's told that the change rules the festival out.
  claim every now in after.in_play() {
    every level: Premiere {
      if before.outlook(now.id) is some(was) and was.can_claim(level) and not now.can_claim(level) {
        not result.is_empty()
          and (result.downgrades.any(it => it.id == now.id)
            or (not was.is_ruled_out()
              and result.conflicts.any(
                it => it.earlier.is_fact and it.later.source == :entry(now.id)
              )))
      }
    }
  }

  // Nor is a change all clear just because she hasn't yet chosen the festival where it costs her.
  claim every now in after.outlooks {
    every level: Premiere {
      if now.entry.progress == :listed
          and now.obstacles.is_empty()
          and before.outlook(now.id) is some(was)
          and not was.is_ruled_out()
          and (now.is_ruled_out() or (was.can_claim(level) and not now.can_claim(level))) {
        not result.is_empty()
          and result.forfeits.any(it => it.id == now.id and it.is_ruled_out == now.is_ruled_out())
      }
    }
  }

  // No promise is broken without a warning, unless that festival overlooks the fact.
  claim every now in after.outlooks {
    every fact in now.spent_by(now.entry.promise()) {
      if is_newly_broken_by(fact, before, now, after.pack.film) {
        result.is_costly()
          and result.broken_promises.any(
            it => it.earlier == fact and it.later.source == :entry(now.id)
          )
      }
    }
  }

  // Nor is an exception dropped without one.
  claim every now in after.outlooks {
    if before.pack.entries.get(now.id) is some(was) {
      every event in before.pack.overlooked_by(was) {
        now.entry.overlooks.has(event.source)
          or result.lapses.has(Lapse { festival: now.entry.festival.name, overlooked: event.name })
      }
    }
  }

  found = after.live_conflicts()
  news = found.filter(it => is_news(it, before))
  var broken = List<Conflict>(), dropped = List<Lapse>()
  for at, now in after.outlooks {
    invariant every done in after.outlooks[..at] {
      (every it in broken_promises(before, done, after.pack.film) { broken.has(it) })
        and every it in lapses(before, done) { dropped.has(it) }
    }

    broken.append(broken_promises(before, now, after.pack.film))
    dropped.append(lapses(before, now))
  }

  Effects {
    conflicts: news,
    remaining: found.filter(
      it => involves_the_record(it, record, before) and not is_news(it, before)
    ),
    broken_promises: broken,
    downgrades: downgrades(before, after, news),
    forfeits: forfeits(before, after),
    lapses: dropped,
  }
}

// A new record is one that wasn't in the pack before.
fn involves_the_record(conflict: Conflict, record: Source?, before: Season) -> Bool {
  [conflict.earlier.source, conflict.later.source].any(
    it => record == it or before.pack.event(it) is none
  )
}

// A festival that's already ruled out can't be lost again, unless it has been confirmed.
fn is_news(conflict: Conflict, before: Season) -> Bool {
  if not conflict.later.is_fact and before.is_ruled_out(conflict.later.source) { return false }
  not before.conflicts.any(known => {
    known.earlier.source == conflict.earlier.source
      and known.later.source == conflict.later.source
      and known.earlier.is_fact == conflict.earlier.is_fact
      and known.later.is_fact == conflict.later.is_fact
  })
}

spec fn is_newly_broken_by(fact: Event, before: Season, now: Outlook, film: Film) -> Bool {
  occasion = now.entry.occasion(now.id, film)
  before.outlook(now.id) is some(was)
    and was.entry.promise() == now.entry.promise()
    and was.can_claim(was.entry.promise())
    and occasion.loses(now.entry.promise(), fact)
    and not occasion.loses(now.entry.festival.requires, fact)
    and not now.entry.overlooks.has(fact.source)
}

// Each fact that breaks a promise which was true before, and doesn't break the requirement too.
fn broken_promises(before: Season, now: Outlook, film: Film) -> List<Conflict> {
  claim every fact in now.spent_by(now.entry.promise()) {
    if is_newly_broken_by(fact, before, now, film) {
      result.any(it => it.earlier == fact and it.later.source == :entry(now.id))
    }
  }

  promise = now.entry.promise()
  was = before.outlook(now.id) else return []
  if was.entry.promise() != promise or not was.can_claim(promise) { return [] }

  // Each is the conflict that it would have been as a possibility, with no fact against the
  // promise.
  now.spent_by(promise).filter_map(fact => {
    foretold = try conflicts.between(Event { ..fact, is_fact: false }, now.id, now.entry, film, [])
    if foretold.is_promised { Conflict { ..foretold, earlier: fact } } else { none }
  })
}

fn downgrades(before: Season, after: Season, news: [Conflict]) -> List<Downgrade> {
  after.in_play().filter_map(now => {
    was = try before.outlook(now.id)
    lost = try best_lost(was, now)

    // If she's told that it's newly ruled out, that says enough.
    if not was.is_ruled_out()
        and news.any(it => it.earlier.is_fact and it.later.source == :entry(now.id)) {
      return none
    }

    Downgrade {
      id: now.id,
      name: now.entry.festival.name,
      host: now.occasion.host,
      loss: if Int(now.premiere) > Int(was.premiere) {
        :drops_to(now.premiere)
      } else {
        :loses(lost)
      },
      is_ruled_out: now.is_ruled_out(),
    }
  })
}

fn forfeits(before: Season, after: Season) -> List<Forfeit> {
  after.outlooks.filter_map(now => {
    if now.entry.progress != :listed or not now.obstacles.is_empty() { return none }
    was = try before.outlook(now.id)

    // One that overlooked how its premiere was spent can be ruled out without losing another.
    if was.is_ruled_out() or (best_lost(was, now) is none and not now.is_ruled_out()) {
      return none
    }

    Forfeit { id: now.id, name: now.entry.festival.name, is_ruled_out: now.is_ruled_out() }
  })
}

fn lapses(before: Season, now: Outlook) -> List<Lapse> {
  claim if before.pack.entries.get(now.id) is some(entry) {
    every event in before.pack.overlooked_by(entry) {
      now.entry.overlooks.has(event.source)
        or result.has(Lapse { festival: now.entry.festival.name, overlooked: event.name })
    }
  }

  was = before.pack.entries.get(now.id) else return []
  before.pack.overlooked_by(was)
    .filter(event => not now.entry.overlooks.has(event.source))
    .map(event => Lapse { festival: now.entry.festival.name, overlooked: event.name })
}

fn best_lost(was: Outlook, now: Outlook) -> Premiere? {
  Premiere.all.first_where(level => was.can_claim(level) and not now.can_claim(level))
}
