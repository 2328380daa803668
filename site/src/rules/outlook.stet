// How the film stands with one festival, which is what every screen reports.
import time { Date }
import ./conflicts { Conflict }
import ./entry { Entry }
import ./festival { Obstacle }
import ./pack { Pack }
import ./premiere { Event, Occasion, Premiere }

pub type Verdict =
  | clear        // Nothing is in its way.
  | contested    // It conflicts with another possibility.
  | unmarked     // It would be one of those, but its last deadline has passed. Did she send it?
  | would_spoil  // Screening here would break her agreement with a festival that's confirmed.
  | ruled_out    // A fact that it doesn't overlook has used up the premiere that it requires.
  | ineligible   // The film fails one of its other rules.
  | confirmed
  | over  // It turned the film down, or was turned down.

pub type Outlook {
  pub readonly key id: Int,
  pub readonly entry: Entry,
  pub readonly occasion: Occasion,
  pub readonly events: List<Event>,
  // The best premiere by the facts, and the best if every possibility came true as well.
  pub readonly premiere: Premiere,
  pub readonly fallback: Premiere,
  pub readonly obstacles: List<Obstacle>,
  pub readonly may_have_screened: Bool,
  // The conflicts in which it's the later event, and those in which it's the earlier.
  pub readonly suffers: List<Conflict>,
  pub readonly causes: List<Conflict>,
}
  claim @occasion.host == @entry.festival.country
  claim @occasion.can_claim(@premiere, @events)
  claim every event in @events { not @occasion.loses(@fallback, event) }

pub fn of(pack: Pack, id: Int, today: Date) -> Outlook {
  require pack.entries.has(id)
  claim result.id == id and result.entry == pack.entries[id]
  claim result.occasion == pack.entries[id].occasion(id, pack.film)
    and result.events == pack.events()
  claim if result.entry.progress is :sent(_) or result.entry.is_unmarked(pack.film, today) {
    // A deadline can't be missed by a film that has been sent, or may have been.
    result.obstacles == result.entry.festival.objections(pack.film)
  } else {
    result.obstacles == result.entry.festival.obstacles(pack.film, today)
  }

  claim result.may_have_screened == result.entry.may_have_screened(today)
  claim result.suffers == conflicts.against(id, pack.entries[id], pack.film, pack.events())
  claim result.causes == conflicts.caused_by(id, pack.entries[id], pack)
  claim result.premiere == pack.claim_at(id)
  claim result.is_ruled_out() == not conflicts.meets_premiere_rule(pack, id)

  entry = pack.entries[id]
  events = pack.events()
  occasion = entry.occasion(id, pack.film)
  festival = entry.festival
  Outlook {
    id,
    entry,
    occasion,
    events,
    premiere: pack.claim_at(id),
    fallback: occasion.best_claim(events.map(event => Event { ..event, is_fact: true })),
    obstacles: if entry.progress is :sent(_) or entry.is_unmarked(pack.film, today) {
      festival.objections(pack.film)
    } else {
      festival.obstacles(pack.film, today)
    },
    may_have_screened: entry.may_have_screened(today),
    suffers: conflicts.against(id, entry, pack.film, events),
    causes: conflicts.caused_by(id, entry, pack),
  }
}

pub fn Outlook.can_claim(self, premiere: Premiere) -> Bool {
  claim result == @spent_by(premiere).is_empty()

  @occasion.can_claim(premiere, @events)
}

pub fn Outlook.is_ruled_out(self) -> Bool { @suffers.any(conflict => conflict.earlier.is_fact) }

// The facts and the possibilities that count against `premiere` here, in order of date.
pub fn Outlook.threats_to(self, premiere: Premiere) -> List<Event> {
  @events.filter(event => @occasion.loses(premiere, event)).sorted_by(event => event.day)
}

pub fn Outlook.spent_by(self, premiere: Premiere) -> List<Event> {
  @threats_to(premiere).filter(event => event.is_fact)
}

// The premiere that the festival was told of, if the facts no longer bear it out.
pub fn Outlook.false_declaration(self) -> Premiere? {
  claim (result is not none)
    == (@entry.progress is :sent(sent)
      and sent.status is :waiting | :invited | :confirmed
      and any event in @events { event.is_fact and @occasion.loses(sent.declared, event) })
  claim if result is not none { result == @entry.submission()?.declared }

  submission = try @entry.submission()
  if submission.status is :rejected | :withdrawn { return none }
  if @occasion.can_claim(submission.declared, @events) { none } else { submission.declared }
}
