// A festival, and how far the film has got with it.
import time { Date }
import ./festival { Fee, Festival }
import ./film { Film }
import ./premiere { Event, Occasion, Premiere, Source }

pub table Status | label: Str {
  waiting        | "Sent, waiting to hear"
  invited        | "Invited, not answered yet"
  confirmed      | "Confirmed"
  rejected       | "Not selected"
  withdrawn      | "Withdrawn or declined"
}

// `declared` is the premiere that the festival was told of, which later facts may make untrue.
// `slot` is the day of the film's own screening, once that's known.
pub data Submission { status: Status, paid: Fee, declared: Premiere, slot: Date? = none }

pub type Progress = listed | chosen | sent(Submission)

// `overlooks` has the events that the festival has made an exception for.
pub data Entry { festival: Festival, progress: Progress = :listed, overlooks: Set<Source> = Set() }

pub fn Entry.submission(self) -> Submission? {
  if @progress is :sent(submission) { submission } else { none }
}

pub fn Entry.has_status(self, status: Status) -> Bool {
  @progress is :sent(submission) and submission.status == status
}

// What she told this festival, once it's confirmed. Until then she has promised nothing.
pub fn Entry.promise(self) -> Premiere {
  claim if @progress is :sent(sent) and sent.status == :confirmed {
    result == sent.declared
  } else {
    result == :no_premiere
  }

  if @progress is :sent(submission) and submission.status == :confirmed {
    submission.declared
  } else {
    :no_premiere
  }
}

// Whether the film may still screen here, though that isn't settled. A chosen festival is pending
// even after its last deadline, since she may have sent the film and forgotten to say so.
pub fn Entry.is_pending(self, film: Film) -> Bool {
  claim if @has_status(:waiting) or @has_status(:invited) { result }
  claim if @progress == :listed or @has_status(:rejected) or @has_status(:withdrawn) { not result }
  claim if @has_status(:confirmed) { not result }
  claim if @progress == :chosen { result == @festival.can_take(film) }

  match @progress {
    :listed => false
    :chosen => @festival.can_take(film)
    :sent(submission) => submission.status is :waiting | :invited
  }
}

// Whether it's too late to send the film, and she has yet to say if she did.
pub fn Entry.is_unmarked(self, film: Film, today: Date) -> Bool {
  claim result
    == (@progress == :chosen and @is_pending(film) and @festival.next_deadline(film, today) is none)

  @progress == :chosen
    and @festival.can_take(film)
    and @festival.deadlines.all(it => it.day < today)
}

// Whether the day for its news, or for her answer, has passed with nothing recorded.
pub fn Entry.is_overdue(self, today: Date) -> Bool {
  (@has_status(:waiting) and @festival.notifies < today)
    or (@has_status(:invited) and @festival.reply_by < today)
}

// Whether the film may have been shown here by now. She may have said yes to an entry that's
// overdue, and forgotten to record it.
pub fn Entry.may_have_screened(self, today: Date) -> Bool {
  (@has_status(:confirmed) or @is_overdue(today)) and @window().0 <= today
}

// Whether the film will screen here, or still may.
pub fn Entry.is_in_play(self, film: Film) -> Bool { @has_status(:confirmed) or @is_pending(film) }

// The edition that this entry can move on to. A confirmed one never moves on, since its screening
// is a fact, and what she told the festival is a promise.
pub fn Entry.next_edition(self, today: Date) -> Festival? {
  claim if result is some(next) { next.opens != @festival.opens }

  if @has_status(:confirmed) { none } else { @festival.next_edition(today) }
}

// The first and last days on which the film might be shown. Until it has a confirmed slot during
// the festival, that could be any day of it.
pub fn Entry.window(self) -> (Date, Date) {
  spec slot = if @has_status(:confirmed) { @submission()?.slot } else { none }
  claim if slot is some(day) and @festival.opens <= day <= @festival.closes {
    result == (day, day)
  } else {
    result == (@festival.opens, @festival.closes)
  }

  if @progress is :sent(submission) and submission.status == :confirmed {
    if submission.slot is some(day) and @festival.opens <= day <= @festival.closes {
      return (day, day)
    }
  }

  (@festival.opens, @festival.closes)
}

// The screening as the other festivals would see it.
pub fn Entry.event(self, id: Int) -> Event {
  claim result.source == :entry(id) and result.name == @festival.name and result.day == @window().0
  claim result.is_fact == (@progress is :sent(sent) and sent.status == :confirmed)
  claim match @festival.format {
    :cinema => result.kind == :festival and result.area == :within(@festival.country)
    :student => result.kind == :student_festival and result.area == :within(@festival.country)
    :online => result.kind == :online and result.area == :worldwide
  }

  Event {
    source: :entry(id),
    name: @festival.name,
    kind: @festival.format.kind,
    area: @festival.area(),
    day: @window().0,
    is_fact: @has_status(:confirmed),
  }
}

pub fn Entry.occasion(self, id: Int, film: Film) -> Occasion {
  claim result.source == :entry(id) and result.definition == @festival.definition
  claim result.host == @festival.country and result.home == film.home
  claim result.last_day == @window().1

  Occasion {
    source: :entry(id),
    host: @festival.country,
    home: film.home,
    last_day: @window().1,
    definition: @festival.definition,
  }
}
