// Every date that lies ahead, in order.
import time { Date }
import ./choices { Choice, Rival }
import ./fees
import ./festival { Fee }
import ./outlook { Outlook }
import ./pack { Pack }
import ./premiere { Event, Source }
import ./season { Season }
import ./words

pub type Topic = deadline | news | answer | choice | blind_choice | screening

// `event` is the festival or the screening that it's about.
pub data Item { event: Event, day: Date, topic: Topic, title: Text, notes: List<Text> = [] }

pub fn Item.is_choice(self) -> Bool { @topic is :choice | :blind_choice }

// What tells an item from every other, and stays the same when its day or its wording changes.
pub fn Item.identity(self) -> (Source, Topic) {
  if @event.source is :screening(_) { return (@event.source, :screening) }
  (@event.source, if @is_choice() { :answer } else { @topic })
}

pub fn of(season: Season) -> List<Item> {
  // No two items have one identity, so long as no two festivals have one id.
  claim every id: Int {
    every topic: Topic {
      result.count(it => it.identity() == (:entry(id), topic))
        <= season.in_play().count(it => it.id == id)
    }
  }

  claim every id: Int {
    every topic: Topic {
      result.count(it => it.identity() == (:screening(id), topic)) <= 1
    }
  }

  var items = List<Item>()
  for at, outlook in season.in_play() {
    invariant every it in items { it.event.source is :entry(_) }
    invariant every id: Int {
      every topic: Topic {
        items.count(it => it.identity() == (:entry(id), topic))
          <= season.in_play()[..at].count(it => it.id == id)
      }
    }

    items.append(for_festival(outlook, season))
  }

  for id, screening in season.pack.screenings {
    invariant every other: Int {
      every topic: Topic {
        items.count(it => it.identity() == (:entry(other), topic))
            <= season.in_play().count(it => it.id == other)
          and items.count(it => it.identity() == (:screening(other), topic))
            <= if _rest.has(other) { 0 } else { 1 }
      }
    }

    items.push(for_screening(screening.event(id), season))
  }

  ahead = items.filter(item => item.day >= season.today)
  prove every id: Int {
    every topic: Topic {
      items.count(it => it.identity() == (:screening(id), topic)) <= 1
    }
  }

  prove every id: Int {
    every topic: Topic {
      ahead.count(it => it.identity() == (:screening(id), topic))
        <= items.count(it => it.identity() == (:screening(id), topic))
    }
  }

  ahead.sorted_by(item => (item.day, Int(item.topic)))
}

fn for_festival(outlook: Outlook, season: Season) -> List<Item> {
  claim every it in result { it.event.source == :entry(outlook.id) }
  claim every topic: Topic { result.count(it => it.identity().1 == topic) <= 1 }

  // An invitation that's ruled out has its day for answering, and no other item.
  claim if outlook.entry.has_status(:invited) and outlook.is_ruled_out() {
    result.size == 1
      and result[0].topic == :answer
      and result[0].day == outlook.entry.festival.reply_by
  }

  (entry, festival) = (outlook.entry, outlook.entry.festival)
  event = entry.event(outlook.id)
  (first, last) = entry.window()
  if entry.has_status(:confirmed) {
    // A festival that has opened stays on the agenda until it closes.
    day = if first < season.today <= last { season.today } else { first }
    note = "{words.place(festival)} · {words.dates(first, last)}"
    return [
      Item { event, day, topic: :screening, title: "Screening at {festival.name}", notes: [note] },
    ]
  }

  if outlook.is_ruled_out() and entry.has_status(:invited) {
    // It still needs an answer, though there's nothing to choose.
    notes = words.reasons(season, outlook)
    return [
      Item {
        event,
        day: festival.reply_by,
        topic: :answer,
        title: "Answer {festival.name}",
        notes,
      },
    ]
  }

  if outlook.is_ruled_out() or season.is_held_back(outlook) { return [] }

  var items = List<Item>()
  if fees.charge(season, outlook) is :due(amount, until, _) {
    items.push(Item {
      event,
      day: until,
      topic: :deadline,
      title: "Send to {festival.name}",
      notes: [fee_note(outlook, amount, until, season)],
    })
  }

  if not entry.has_status(:invited) {
    items.push(Item {
      event,
      day: festival.notifies,
      topic: :news,
      title: "Hear from {festival.name}",
    })
  }

  choice = choices.at(event, season)
  title = if entry.has_status(:invited) {
    "Answer {festival.name}"
  } else {
    "Answer {festival.name}, if it invites you"
  }

  items.push(
    if choice.rivals.is_empty() {
      Item { event, day: choice.day, topic: :answer, title }
    } else {
      for_choice(choice, title)
    }
  )
  items
}

fn fee_note(outlook: Outlook, amount: Fee, until: Date, season: Season) -> Text {
  festival = outlook.entry.festival
  later = festival.deadlines_after(until, season.pack.film).min_by(it => it.day)
    else return "{words.money(amount)}. This is its last deadline."
  "{words.money(amount)}. After that it’s {words.money(festival.fee(later, season.pack.film))}, until {words.date(later.day)}."
}

fn for_screening(event: Event, season: Season) -> Item {
  claim result.event == event

  choice = choices.at(event, season)
  if not event.is_fact and not choice.rivals.is_empty() {
    return for_choice(choice, "Decide on {event.name}")
  }

  title = if event.is_fact { event.name } else { "{event.name}, if it goes ahead" }
  Item { event, day: event.day, topic: :screening, title, notes: [words.event_details(event)] }
}

fn for_choice(choice: Choice, title: Str) -> Item {
  topic: Topic = if choice.is_blind() { :blind_choice } else { :choice }
  Item {
    event: choice.event,
    day: choice.day,
    topic,
    title,
    notes: choice.rivals.map(rival => rival_note(rival, choice.day)),
  }
}

fn rival_note(rival: Rival, day: Date) -> Text {
  known = match rival.knowledge {
    :confirmed => "which you’ve already confirmed"
    :invited => "which has invited you"
    :her_own_idea => "as you’ve planned it"
    :hears_in_time(news) => "whose news is due in time, on {words.date(news)}"
    :hears_too_late(news) if news == day => "whose news isn’t due until that same day"
    :hears_too_late(news) => "whose news isn’t due until {words.date(news)}, {time.days_between(day, news).with_noun("day", "days")} too late"
  }

  "A yes gives up {rival.event.name}, {known}."
}

pub proof fn no_two_items_share_an_identity(pack: Pack, today: Date, id: Int, topic: Topic) {
  claim if of(season.of(pack, today)) returns items {
    items.count(it => it.identity() == (:entry(id), topic)) <= 1
      and items.count(it => it.identity() == (:screening(id), topic)) <= 1
  }

  prove pack.entries.keys().count(it => it == id) <= 1
  prove pack.entries.keys().map(it => outlook.of(pack, it, today)).count(it => it.id == id) <= 1
  prove season.of(pack, today).outlooks.count(it => it.id == id) <= 1
  prove season.of(pack, today).in_play().count(it => it.id == id) <= 1
}
