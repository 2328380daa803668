// What's in the form for a festival, which may be half filled.
import time { Date }
import unicode
import ./countries { Country }
import ./festival { Deadline, Fee, Festival, Format, Percent, Tier }
import ./film { Minutes }
import ./premiere { Definition, Kind, Premiere }
import ./screening_draft { Audience }

pub data DeadlineDraft { key tier: Tier, day: Date? = none, fee: Fee? = none }

pub data FestivalDraft {
  name: Text = "",
  city: Text = "",
  country: Country,
  format: Format = :cinema,
  deadlines: List<DeadlineDraft> = Tier.all.map(tier => DeadlineDraft { tier }),
  student_discount: Percent? = none,
  notifies: Date? = none,
  reply_by: Date? = none,
  opens: Date? = none,
  closes: Date? = none,
  max_minutes: Minutes? = 30,
  completed_since: Date? = none,
  requires: Premiere = :no_premiere,
  counted: List<Kind> = [:festival, :student_festival, :public, :online, :broadcast],
  crowd_limit: Audience? = none,
}

pub data Mistake { message: Text }

pub fn FestivalDraft.of(festival: Festival) -> FestivalDraft {
  FestivalDraft {
    name: festival.name,
    city: festival.city,
    country: festival.country,
    format: festival.format,
    deadlines: Tier.all.map(tier => {
      known = festival.deadlines.first_where(it => it.tier == tier)
      DeadlineDraft { tier, day: known?.day, fee: known?.fee }
    }),
    student_discount: festival.student_discount,
    notifies: festival.notifies,
    reply_by: festival.reply_by,
    opens: festival.opens,
    closes: festival.closes,
    max_minutes: festival.max_minutes,
    completed_since: festival.completed_since,
    requires: festival.requires,
    counted: festival.definition.counted,
    crowd_limit: if festival.definition.crowd_limit is some(limit) {
      Audience.of(limit)
    } else {
      none
    },
  }
}

pub fn FestivalDraft.set_counted(edit self, kind: Kind, is_counted: Bool) {
  @counted = Kind.all.filter(it => if it == kind { is_counted } else { @counted.has(it) })
}

// The order of `counted` doesn't show in the form, and a tick changes it.
pub fn FestivalDraft.differs_from(self, other: FestivalDraft) -> Bool {
  Set.of(@counted) != Set.of(other.counted) or self != FestivalDraft { ..other, counted: @counted }
}

// Fails with the first mistake, in the order of the form.
pub fn FestivalDraft.festival(self) -> Festival {
  claim if succeeds {
    result.notifies <= result.reply_by <= result.opens <= result.closes
  }

  // The premiere rule that's saved, and the days that it's judged by, are the ones that she typed.
  claim if succeeds {
    (result.country, result.format, result.requires) == (@country, @format, @requires)
      and some(result.opens) == @opens
      and some(result.closes) == @closes
      and result.definition.counted == @counted
      and if @crowd_limit is some(limit) {
        result.definition.crowd_limit is some(saved) and saved == limit
      } else {
        result.definition.crowd_limit is none
      }
  }

  name = unicode.trim(@name)
  insist(not name.is_empty(), "Give the festival a name.")
  max_minutes = @max_minutes else fail Mistake { message: "Give the longest film that it takes." }
  deadlines = @checked_deadlines()
  notifies = on_or_after(deadlines.last()?.day, @notifies, "Invitations", "the last deadline")
  reply_by = on_or_after(notifies, @reply_by, "Answer by", "the invitations")
  opens = on_or_after(reply_by, @opens, "Opens", "your answer is due")
  closes = on_or_after(opens, @closes, "Closes", "it opens")
  Festival {
    name,
    city: unicode.trim(@city),
    country: @country,
    format: @format,
    deadlines,
    student_discount: @student_discount else 0,
    notifies,
    reply_by,
    opens,
    closes,
    max_minutes,
    completed_since: @completed_since,
    requires: @requires,
    definition: Definition {
      counted: @counted,
      crowd_limit: if @crowd_limit is some(limit) { limit } else { none },
    },
  }
}

pub fn FestivalDraft.problem(self) -> Text? {
  _ = @festival() catch mistake { return mistake.message }
  none
}

fn FestivalDraft.checked_deadlines(self) -> List<Deadline> {
  var found = List<Deadline>()
  for draft in @deadlines {
    if draft.day is none and draft.fee is none { continue }
    day = on_or_after(
      found.last()?.day,
      draft.day,
      "{draft.tier.label} deadline",
      "the deadline above it",
    )
    fee = draft.fee else fail Mistake { message: "Give the {draft.tier.name} fee, even if it’s 0." }
    found.push(Deadline { tier: draft.tier, day, fee })
  }

  insist(not found.is_empty(), "Give at least one deadline, with its fee.")
  found
}

fn on_or_after(earliest: Date?, given: Date?, field: Str, milestone: Str) -> Date {
  day = given else fail Mistake { message: "Give a date for “{field}”." }
  insist(day >= (earliest else day), "“{field}” can’t be before {milestone}.")
  day
}

fn insist(is_so: Bool, message: Str) {
  if not is_so { fail Mistake { message } }
}
