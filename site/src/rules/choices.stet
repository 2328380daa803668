// The days on which she may have to choose between two screenings that are in conflict.
import time { Date }
import ./conflicts { Conflict }
import ./pack { Pack }
import ./premiere { Event }
import ./season { Season }

// What she'll know of a rival on the day that she has to choose.
pub type Knowledge = confirmed | invited | her_own_idea | hears_in_time(Date) | hears_too_late(Date)

pub data Rival { event: Event, knowledge: Knowledge }

// By `day` she has to say yes or no to `event`, and a yes gives up each of its rivals.
pub data Choice { event: Event, day: Date, rivals: List<Rival> }

// Whether she may have to choose without knowing if a rival wants the film.
pub fn Choice.is_blind(self) -> Bool { @rivals.any(it => it.knowledge is :hears_too_late(_)) }

// The last day to settle a possibility: when an invitation expires, or her own screening begins.
fn last_chance(event: Event, pack: Pack) -> Date {
  if event.source is :entry(id) and pack.entries.get(id) is some(entry) {
    entry.festival.reply_by
  } else {
    event.day
  }
}

fn knowledge_of(rival: Event, day: Date, pack: Pack) -> Knowledge {
  if rival.is_fact { return :confirmed }
  :entry(id) = rival.source else return :her_own_idea
  entry = pack.entries.get(id) else panic("a rival is in the pack")
  if entry.has_status(:invited) { return :invited }

  // News that's due on the day itself can't be counted on.
  notifies = entry.festival.notifies
  if notifies < day { :hears_in_time(notifies) } else { :hears_too_late(notifies) }
}

fn opponent(event: Event, conflict: Conflict) -> Event? {
  claim (result is none) == (conflict.earlier != event and conflict.later != event)

  if conflict.earlier == event { return conflict.later }
  if conflict.later == event { conflict.earlier } else { none }
}

fn is_off_the_agenda(event: Event, season: Season) -> Bool {
  event.source is :entry(id) and season.outlook(id) is some(it) and season.is_held_back(it)
}

// The choice that comes with a possible event. A rival that she has to settle sooner is left out,
// if that has a choice of its own.
pub fn at(event: Event, season: Season) -> Choice {
  claim result.event == event and result.day == last_chance(event, season.pack)

  // No invitation expires on her unannounced.
  claim every conflict in season.live_conflicts() {
    if opponent(event, conflict) is some(other)
        and (other.is_fact or result.day <= last_chance(other, season.pack)) {
      any rival in result.rivals { rival.event == other }
    }
  }

  claim every rival in result.rivals {
    any conflict in season.live_conflicts() {
      (conflict.earlier == event and conflict.later == rival.event)
        or (conflict.later == event and conflict.earlier == rival.event)
    }
  }

  day = last_chance(event, season.pack)
  var rivals = List<Rival>()
  for conflict in season.live_conflicts() {
    other = opponent(event, conflict) else continue
    is_settled_sooner = not other.is_fact
      and season.today <= last_chance(other, season.pack) < day
      and not is_off_the_agenda(other, season)
    if is_settled_sooner or rivals.any(it => it.event == other) { continue }
    rivals.push(Rival { event: other, knowledge: knowledge_of(other, day, season.pack) })
  }

  Choice { event, day, rivals }
}
