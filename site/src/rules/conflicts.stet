// Finds each event that uses up, or would use up, a premiere that a festival insists on or was
// promised.
import ./entry { Entry }
import ./film { Film }
import ./pack { Pack }
import ./premiere { Clause, Event, Occasion, Premiere, Source }

// The two events, and the rule: `later` requires `premiere` or was promised it, and counts
// `earlier` by `clause`.
pub data Conflict {
  earlier: Event,
  later: Event,
  occasion: Occasion,
  premiere: Premiere,
  is_promised: Bool,
  clause: Clause,
}

pub fn Conflict.has_confirmed_side(self) -> Bool { @earlier.is_fact or @later.is_fact }

// `events` are all that the pack has, since any fact among them can make a promise untrue.
pub fn between(earlier: Event, id: Int, entry: Entry, film: Film, events: [Event]) -> Conflict? {
  spec at_festival = entry.occasion(id, film)
  spec breaks_requirement = at_festival.loses(entry.festival.requires, earlier)
  spec would_break_promise = not earlier.is_fact
    and at_festival.loses(entry.promise(), earlier)
    and at_festival.can_claim(entry.promise(), events)
  claim (result is not none)
    == ((breaks_requirement or would_break_promise) and not entry.overlooks.has(earlier.source))
  claim if result is some(conflict) {
    conflict.earlier == earlier
      and conflict.later == entry.event(id)
      and conflict.is_explained()
      and conflict.occasion == at_festival
      and conflict.is_promised == not breaks_requirement
      and conflict.premiere
        == if breaks_requirement { entry.festival.requires } else { entry.promise() }
  }

  if entry.overlooks.has(earlier.source) { return none }
  occasion = entry.occasion(id, film)
  is_promised = not occasion.loses(entry.festival.requires, earlier)
  premiere = if is_promised { entry.promise() } else { entry.festival.requires }
  if not occasion.loses(premiere, earlier) { return none }

  // A fact that breaks a promise calls for a correction, and until then the promise binds nothing.
  if is_promised and (earlier.is_fact or not occasion.can_claim(premiere, events)) { return none }
  clause = try occasion.definition.clause_for(earlier.kind, earlier.audience)
  Conflict { earlier, later: entry.event(id), occasion, premiere, is_promised, clause }
}

// It's about two different events, and the rule that it names really is broken by the earlier.
spec fn Conflict.is_explained(self) -> Bool {
  @earlier.source != @later.source
    and @premiere != :no_premiere
    and @occasion.loses(@premiere, @earlier)
    and @occasion.definition.clause_for(@earlier.kind, @earlier.audience) == some(@clause)
}

// Every conflict with a festival where the film will screen, or still may.
pub fn find_all(pack: Pack) -> List<Conflict> {
  claim every id, entry in pack.entries {
    every event in pack.events() {
      if entry.is_in_play(pack.film)
          and between(event, id, entry, pack.film, pack.events()) is some(conflict) {
        result.has(conflict)
      }
    }
  }

  claim every conflict in result {
    conflict.is_explained()
      and pack.events().has(conflict.earlier)
      and conflict.later.source is :entry(id)
      and pack.entries.get(id) is some(entry)
      and entry.is_in_play(pack.film)
      and between(conflict.earlier, id, entry, pack.film, pack.events()) == some(conflict)
  }

  events = pack.events()
  var found = List<Conflict>()
  for id, entry in pack.entries {
    if not entry.is_in_play(pack.film) { continue }
    found.append(against(id, entry, pack.film, events))
  }

  found
}

// The conflicts in which this festival is the one that would be ruled out.
pub fn against(id: Int, entry: Entry, film: Film, events: [Event]) -> List<Conflict> {
  claim every event in events {
    if between(event, id, entry, film, events) is some(it) { result.has(it) }
  }

  claim every it in result {
    events.has(it.earlier) and between(it.earlier, id, entry, film, events) == some(it)
  }

  events.filter_map(event => between(event, id, entry, film, events))
}

// The conflicts that a screening at this festival would cause, whether or not it's been chosen.
pub fn caused_by(id: Int, entry: Entry, pack: Pack) -> List<Conflict> {
  claim every other_id, other in pack.entries {
    if other.is_in_play(pack.film)
        and between(entry.event(id), other_id, other, pack.film, pack.events()) is some(conflict) {
      result.has(conflict)
    }
  }

  claim every conflict in result {
    conflict.later.source is :entry(other_id)
      and pack.entries.get(other_id) is some(other)
      and other.is_in_play(pack.film)
      and between(entry.event(id), other_id, other, pack.film, pack.events()) == some(conflict)
  }

  // She can't lose a festival that she never chose, or one that's already over.
  claim every conflict in result {
    if conflict.later.source is :entry(other_id) and pack.entries.get(other_id) is some(other) {
      other.progress != :listed
        and not other.has_status(:rejected)
        and not other.has_status(:withdrawn)
    }
  }

  (event, events) = (entry.event(id), pack.events())
  var found = List<Conflict>()
  for other_id, other in pack.entries {
    if not other.is_in_play(pack.film) { continue }
    if between(event, other_id, other, pack.film, events) is some(conflict) { found.push(conflict) }
  }

  found
}

// Whether the festival overlooks every fact that uses up the premiere that it requires.
pub spec fn meets_premiere_rule(pack: Pack, id: Int) -> Bool {
  pack.entries.get(id) is some(entry) and every event in pack.events() {
    if event.is_fact and entry.occasion(id, pack.film).loses(entry.festival.requires, event) {
      entry.overlooks.has(event.source)
    }
  }
}

// No premiere is spent by surprise. Saying yes to one festival costs the film its place at another
// just when the two were in conflict beforehand, over its requirement.
pub proof fn accepting_does_what_was_foretold(pack: Pack, yes: Int, other: Int) {
  require yes != other and pack.entries.has(yes) and meets_premiere_rule(pack, other)

  spec foretold =
    between(pack.entries[yes].event(yes), other, pack.entries[other], pack.film, pack.events())
  claim meets_premiere_rule(pack.accepting(yes), other)
    == not (foretold is some(conflict) and not conflict.is_promised)

  // The yes is the only new fact.
  prove every event in pack.accepting(yes).events() {
    if event.is_fact and event.source != :entry(yes) { pack.events().has(event) }
  }

  prove every event in pack.accepting(yes).events() {
    if event.source == :entry(yes) {
      event == Event { ..pack.entries[yes].event(yes), is_fact: true }
    }
  }
}

// An exception excuses only the one event, at the one festival, that it was given for. Here `after`
// is `before` with that exception, as Pack.overlook leaves it.
pub proof fn an_exception_excuses_one_pair(
  before: Pack,
  after: Pack,
  by: Int,
  excused: Source,
  it: Conflict,
) {
  require after.is_the_same_but_for_exceptions(before)
  require every id, entry in before.entries {
    every source: Source {
      after.entries[id].overlooks.has(source)
        == (entry.overlooks.has(source) or (id == by and source == excused))
    }
  }

  claim find_all(after).has(it)
    == (find_all(before).has(it)
      and not (it.later.source == :entry(by) and it.earlier.source == excused))

  pack.exceptions_change_no_event(after, before)
  if it.later.source is :entry(id) and before.entries.has(id) {
    spec (was, now) = (before.entries[id], after.entries[id])
    pack.exceptions_change_no_claim(after, before, id)
    prove now.event(id) == was.event(id) and now.promise() == was.promise()
    prove now.is_in_play(after.film) == was.is_in_play(before.film)
    prove after.events().has(it.earlier) == before.events().has(it.earlier)
    prove find_all(after).has(it)
      == (now.is_in_play(after.film)
        and after.events().has(it.earlier)
        and between(it.earlier, id, now, after.film, after.events()) == some(it))
    prove find_all(before).has(it)
      == (was.is_in_play(before.film)
        and before.events().has(it.earlier)
        and between(it.earlier, id, was, before.film, before.events()) == some(it))
  }
}
