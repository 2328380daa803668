// What's in the form that records how an entry is going.
import time { Date }
import ./entry { Entry, Progress, Status, Submission }
import ./festival { Fee, Festival }
import ./outlook { Outlook }
import ./pack { Pack }
import ./premiere { Premiere }
import ./reminders
import ./season { Season }
import ./words

// `status` is none for an entry that hasn't been sent.
pub data ProgressDraft { status: Status?, paid: Fee?, declared: Premiere, slot: Date? = none }

// An entry that hasn't been sent starts as one that's being sent now, just as its sheet has it.
pub fn ProgressDraft.of(outlook: Outlook, season: Season) -> ProgressDraft {
  claim if outlook.entry.submission() is none {
    outlook.occasion.can_claim(result.declared, outlook.events)
  }

  // What she told them stays on record, even if it has become untrue.
  claim if outlook.entry.progress is :sent(sent) {
    result == ProgressDraft {
      status: sent.status,
      paid: sent.paid,
      declared: sent.declared,
      slot: sent.slot,
    }
  }

  if outlook.entry.submission() is some(sent) {
    return ProgressDraft {
      status: sent.status,
      paid: sent.paid,
      declared: sent.declared,
      slot: sent.slot,
    }
  }

  (festival, film) = (outlook.entry.festival, season.pack.film)
  paid = festival.next_deadline(film, season.today).map(deadline => festival.fee(deadline, film))
  ProgressDraft { status: :waiting, paid, declared: outlook.premiere }
}

pub fn ProgressDraft.problem(self, festival: Festival) -> Text? {
  status = try @status
  if @paid is none { return "Give the fee that you paid, even if it’s 0." }
  if status == :confirmed
      and @slot is some(day)
      and not (festival.opens <= day <= festival.closes) {
    return "The festival runs {words.dates(festival.opens, festival.closes)}. Choose one of those days."
  }

  none
}

pub fn ProgressDraft.progress(self, festival: Festival) -> Progress? {
  claim if @status is none { result == some(Progress.chosen) }
  claim if @paid is not none
      and (if @slot is some(day) { festival.opens <= day <= festival.closes }) {
    result is not none
  }

  claim if @status is some(status) and result is some(progress) {
    progress is :sent(sent)
      and sent.status == status
      and some(sent.paid) == @paid
      and sent.declared == @declared
      and (if status == :confirmed { sent.slot == @slot })
  }

  if @problem(festival) is not none { return none }
  status = @status else return :chosen
  :sent(Submission {
    status,
    paid: try @paid,
    declared: @declared,
    slot: if status == :confirmed { @slot } else { none },
  })
}

// The correction that would be due if this were saved for the festival with that id.
pub fn ProgressDraft.correction(self, id: Int, pack: Pack, today: Date) -> Text? {
  // It goes by the status, the premiere and the day that are in the form.
  claim (result is not none)
    == (pack.entries.get(id) is some(entry)
      and @progress(entry.festival) is some(progress)
      and @status is some(:waiting | :invited | :confirmed)
      and any event in pack.events() {
        event.is_fact
          and Entry { ..entry, progress }.occasion(id, pack.film).loses(@declared, event)
      })

  var saved = copy pack
  saved.set_progress(id, try @progress((try pack.entries.get(id)).festival))

  // Saving changes no event but this festival's own.
  prove every event in saved.events() { event.source == :entry(id) or pack.events().has(event) }
  prove every event in pack.events() { event.source == :entry(id) or saved.events().has(event) }
  reminders.correction(outlook.of(saved, id, today))
}
