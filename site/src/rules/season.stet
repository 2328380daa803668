// The whole pack, worked out for one day.
import time { Date }
import ./conflicts { Conflict }
import ./effects { Effects }
import ./outlook { Outlook, Verdict }
import ./pack { Pack }
import ./premiere { Event, Source }

pub data Season {
  pack: Pack,
  today: Date,
  // Every festival, chosen or not, in order of its opening day.
  outlooks: List<Outlook>,
  conflicts: List<Conflict>,
  // The festivals in play whose required premiere a fact has used up, with no exception.
  ruled_out: Set<Source>,
}

pub fn of(pack: Pack, today: Date) -> Season {
  claim result.pack == pack and result.today == today
  claim is_permutation(result.outlooks, pack.entries.keys().map(id => outlook.of(pack, id, today)))
  claim is_permutation(result.conflicts, conflicts.find_all(pack))
  claim every it in result.outlooks {
    pack.entries.has(it.id)
      and it.premiere == pack.claim_at(it.id)
      and it.occasion == pack.entries[it.id].occasion(it.id, pack.film)
      and it.events == pack.events()
  }

  claim every source in result.ruled_out {
    any it in conflicts.find_all(pack) { it.earlier.is_fact and it.later.source == source }
  }

  claim every it in conflicts.find_all(pack) {
    if it.earlier.is_fact { result.ruled_out.has(it.later.source) }
  }

  var outlooks = List<Outlook>()
  for id, _ in pack.entries { outlooks.push(outlook.of(pack, id, today)) }
  outlooks.sort_by(it => it.entry.festival.opens)

  found = conflicts.find_all(pack)
  Season {
    pack,
    today,
    outlooks,
    conflicts: found.sorted_by(it => (not it.earlier.is_fact, it.earlier.day, it.later.day)),
    ruled_out: Set.of(found.filter(it => it.earlier.is_fact).map(it => it.later.source)),
  }
}

pub fn Season.outlook(self, id: Int) -> read Outlook? {
  claim if result is some(it) {
    it.id == id and @outlooks.has(it)
  } else {
    @outlooks.all(other => other.id != id)
  }

  @outlooks.first_where(it => it.id == id)
}

pub fn Season.chosen(self) -> List<Outlook> { @outlooks.filter(it => it.entry.progress != :listed) }

pub fn Season.is_ruled_out(self, source: Source) -> Bool { @ruled_out.has(source) }

// Whether a conflict leaves nothing to decide, because one side is out of the running anyway.
pub fn Season.is_moot(self, conflict: Conflict) -> Bool {
  claim if conflict.earlier.is_fact or conflict.later.is_fact {
    not result
  } else {
    result == (@ruled_out.has(conflict.earlier.source) or @ruled_out.has(conflict.later.source))
  }

  not conflict.has_confirmed_side()
    and (@is_ruled_out(conflict.earlier.source) or @is_ruled_out(conflict.later.source))
}

pub fn Season.live_conflicts(self) -> List<Conflict> {
  claim every it: Conflict { result.has(it) == (@conflicts.has(it) and not @is_moot(it)) }

  @conflicts.filter(it => not @is_moot(it))
}

pub fn Season.moot_conflicts(self) -> List<Conflict> {
  // No conflict falls between the two lists, or is in both.
  claim every it in @conflicts { result.has(it) != @live_conflicts().has(it) }

  @conflicts.filter(it => @is_moot(it))
}

// The conflicts over one festival's rule.
pub data Group { key id: Int, festival: Text, is_ruled_out: Bool, conflicts: List<Conflict> }

// Ruled-out festivals come first, and then they're in order of opening day.
pub fn Season.grouped(self, found: [Conflict]) -> List<Group> {
  claim every group in result {
    not group.conflicts.is_empty()
      and group.conflicts == found.filter(it => it.later.source == :entry(group.id))
  }

  claim every conflict in found {
    if @outlooks.any(it => conflict.later.source == :entry(it.id)) {
      result.any(group => group.conflicts.has(conflict))
    }
  }

  @outlooks
    .map(outlook => Group {
      id: outlook.id,
      festival: outlook.entry.festival.name,
      is_ruled_out: outlook.is_ruled_out(),
      conflicts: found.filter(it => it.later.source == :entry(outlook.id)),
    })
    .filter(group => not group.conflicts.is_empty())
    .sorted_by(group => not group.is_ruled_out)
}

// What she gives up by screening at this festival, in order of date: the later festivals that it
// rules out, and the earlier possibilities that she'd have to turn down.
pub fn Season.rivals(self, outlook: Outlook) -> List<Event> {
  claim every event: Event {
    result.has(event)
      == ((outlook.suffers.any(it => it.earlier == event)
          or outlook.causes.any(it => it.later == event))
        and (event.is_fact or not @ruled_out.has(event.source)))
  }

  claim every event in result { result.count(it => it == event) == 1 }

  var found = List<Event>()
  for event in outlook.suffers.map(it => it.earlier) + outlook.causes.map(it => it.later) {
    is_out = not event.is_fact and @is_ruled_out(event.source)
    if not is_out and not found.has(event) { found.push(event) }
  }

  found.sorted_by(event => event.day)
}

pub fn Season.verdict(self, outlook: Outlook) -> Verdict {
  spec is_over = outlook.entry.has_status(:rejected) or outlook.entry.has_status(:withdrawn)
  claim (result == :over) == is_over
  claim (result == :ruled_out) == (not is_over and outlook.is_ruled_out())
  claim (result == :confirmed)
    == (outlook.entry.has_status(:confirmed) and not outlook.is_ruled_out())
  claim if result == :ineligible { not outlook.obstacles.is_empty() }
  claim if result is :clear | :contested | :unmarked | :would_spoil {
    outlook.obstacles.is_empty()
      and (result == :would_spoil) == outlook.causes.any(it => it.later.is_fact)
  }

  claim if result is :clear | :contested | :unmarked {
    (result == :unmarked) == outlook.entry.is_unmarked(@pack.film, @today)
  }

  claim if result is :clear | :contested { (result == :clear) == @rivals(outlook).is_empty() }

  entry = outlook.entry
  if entry.has_status(:rejected) or entry.has_status(:withdrawn) { return :over }
  if outlook.is_ruled_out() { return :ruled_out }
  if entry.has_status(:confirmed) { return :confirmed }
  if not outlook.obstacles.is_empty() { return :ineligible }
  if outlook.causes.any(it => it.later.is_fact) { return :would_spoil }
  if entry.is_unmarked(@pack.film, @today) { return :unmarked }
  if @rivals(outlook).is_empty() { :clear } else { :contested }
}

// An unsent entry that would break an agreement isn't to be sent, so it has no dates on the agenda.
pub fn Season.is_held_back(self, outlook: Outlook) -> Bool {
  outlook.entry.progress == :chosen and @verdict(outlook) == :would_spoil
}

// The festivals where the film will screen, or still may.
pub fn Season.in_play(self) -> List<Outlook> {
  claim every it in @outlooks {
    result.has(it) == (it.entry.has_status(:confirmed) or it.entry.is_pending(@pack.film))
  }

  @outlooks.filter(it => it.entry.is_in_play(@pack.film))
}

// How many of the festivals in play can be offered the world premiere, and how many there are.
pub fn Season.world_premiere_count(self) -> (Int, Int) {
  claim result.0 <= @in_play().count(it => it.occasion.can_claim(:world, it.events))

  (@in_play().count(it => it.premiere == :world), @in_play().size)
}

// The confirmed festivals that get the world premiere. There can be several, since each has its own
// definition.
pub fn Season.world_premiere_hosts(self) -> List<Outlook> {
  claim every it in @outlooks {
    result.has(it) == (it.entry.has_status(:confirmed) and it.premiere == :world)
  }

  claim every it in result { it.occasion.can_claim(:world, it.events) }

  @outlooks.filter(it => it.premiere == :world and it.entry.has_status(:confirmed))
}

// The pending festivals that no fact has ruled out.
pub fn Season.contenders(self) -> List<Outlook> {
  @outlooks.filter(it => it.entry.is_pending(@pack.film) and not it.is_ruled_out())
}

// The season as it would be if she said yes to each of these festivals.
pub fn Season.supposing(self, ids: [Int]) -> Season {
  var pack = copy @pack
  for id in ids { pack = pack.accepting(id) }
  of(pack, @today)
}

// The festivals in play that count `event` as an earlier showing.
pub fn Season.counting(self, event: Event) -> List<Outlook> {
  @in_play().filter(it => it.occasion.counts(event))
}

// What saving a form would cost. `opened` is the record that's in the form, or none for a new one.
pub fn Season.effects_of(self, opened: Source?, make_change: fn(edit Pack)) -> Effects {
  var pack = copy @pack
  make_change(edit pack)
  effects.of_saving(self, pack, opened)
}

// From the pack to the table of what each yes would cost: all that she's told to give up is hers to
// lose.
pub proof fn rivals_are_hers_to_lose(pack: Pack, id: Int, today: Date) {
  require pack.entries.has(id)
  claim every rival in of(pack, today).rivals(outlook.of(pack, id, today)) {
    rival.source != :entry(id) and pack.events().has(rival)
  }

  prove every it in outlook.of(pack, id, today).suffers {
    it.earlier.source != :entry(id) and pack.events().has(it.earlier)
  }

  prove every it in outlook.of(pack, id, today).causes {
    it.later.source != :entry(id) and pack.events().has(it.later)
  }
}

// And the table leaves out no festival that's open to her now, and that the yes would rule out.
pub proof fn every_loss_is_listed(pack: Pack, yes: Int, other: Int, today: Date) {
  require yes != other and pack.entries.has(yes) and pack.entries.has(other)
  require pack.entries[other].is_in_play(pack.film)
  require conflicts.meets_premiere_rule(pack, other)
  require not conflicts.meets_premiere_rule(pack.accepting(yes), other)
  claim of(pack, today).rivals(outlook.of(pack, yes, today)).has(pack.entries[other].event(other))

  conflicts.accepting_does_what_was_foretold(pack, yes, other)
  prove every it in conflicts.find_all(pack) {
    if it.later.source == :entry(other) { not it.earlier.is_fact }
  }

  prove not of(pack, today).ruled_out.has(:entry(other))
  prove outlook.of(pack, yes, today).causes.any(it => it.later == pack.entries[other].event(other))
}

// A possibility that would break a promise that's still true is always in conflict with that
// festival, unless it's been excused.
pub proof fn a_true_promise_is_guarded(pack: Pack, id: Int, event: Event, today: Date) {
  require pack.entries.has(id) and pack.events().has(event) and not event.is_fact

  spec entry = pack.entries[id]
  spec occasion = entry.occasion(id, pack.film)
  claim if entry.progress is :sent(sent)
      and sent.status == :confirmed
      and occasion.can_claim(sent.declared, pack.events())
      and occasion.loses(sent.declared, event)
      and not entry.overlooks.has(event.source)
      and conflicts.find_all(pack) returns _
      and of(pack, today) returns whole {
    whole.live_conflicts().any(it => it.earlier == event and it.later == entry.event(id))
  }

  if conflicts.between(event, id, entry, pack.film, pack.events()) is some(found)
      and entry.has_status(:confirmed)
      and conflicts.find_all(pack) returns _
      and of(pack, today) returns _ {
    prove conflicts.find_all(pack).has(found)
    prove of(pack, today).conflicts.has(found)
  }
}

// The passing of time alone never removes a possibility or a conflict, or makes a yes look cheaper.
pub proof fn time_removes_nothing(pack: Pack, id: Int, day: Date, later: Date) {
  require pack.entries.has(id) and day <= later

  spec was = outlook.of(pack, id, day)
  spec now = outlook.of(pack, id, later)
  claim every event in was.events { now.events.has(event) }
  claim every it in of(pack, day).live_conflicts() { of(pack, later).live_conflicts().has(it) }
  claim every it in of(pack, day).conflicts { of(pack, later).conflicts.has(it) }
  claim every rival in of(pack, day).rivals(was) { of(pack, later).rivals(now).has(rival) }

  prove was.suffers == now.suffers and was.causes == now.causes
  prove every source in of(pack, later).ruled_out { of(pack, day).ruled_out.has(source) }
}
