import ./entry { Entry }
import ./festival { Deadline }
import ./helpers { cinema_night, day, entry_in, pack_of, sent, today }
import ./pack { Pack }

fn choices_in(pack: Pack, date: Date = today()) -> List<Text> {
  items = of(season.of(pack, date)).filter(item => item.is_choice())
  items.map(item => "{item.day} {item.topic.name}: {item.notes.join(" ")}")
}

// Spain invites on 2 May, and needs its answer by 9 May.
fn spain_and(other: Entry) -> Pack {
  pack_of([entry_in(:spain, "2027-06-01", progress: sent(:waiting)), other])
}

test "a choice is blind unless the rival's news is due before the day" {
  expect choices_in(spain_and(entry_in(:france, "2027-06-07"))) == [
    "2027-05-09 choice: A yes gives up France Shorts, whose news is due in time, on 8 May 2027.",
  ]
  expect choices_in(spain_and(entry_in(:france, "2027-06-08"))) == [
    "2027-05-09 blind_choice: A yes gives up France Shorts, whose news isn’t due until that same day.",
  ]
  expect choices_in(spain_and(entry_in(:france, "2027-06-09"))) == [
    "2027-05-09 blind_choice: A yes gives up France Shorts, whose news isn’t due until 10 May 2027, 1 day too late.",
  ]
}

test "a rival that has invited or been confirmed is no unknown" {
  expect choices_in(spain_and(entry_in(:france, "2027-08-01", progress: sent(:invited))))
    == ["2027-05-09 choice: A yes gives up France Shorts, which has invited you."]
  expect choices_in(spain_and(entry_in(:france, "2027-08-01", progress: sent(:confirmed))))
    == ["2027-05-09 choice: A yes gives up France Shorts, which you’ve already confirmed."]
}

test "the choice falls on the earlier answer, even if that's the later festival's" {
  var later = entry_in(:france, "2027-08-01")
  later.festival.notifies = day("2027-04-01")
  later.festival.reply_by = day("2027-04-08")
  expect choices_in(spain_and(later)) == [
    "2027-04-08 blind_choice: A yes gives up Spain Shorts, whose news isn’t due until 2 May 2027, 24 days too late.",
  ]
}

test "when two answers are due together, each is a choice, and names its rival once" {
  expect choices_in(spain_and(entry_in(:france, "2027-06-01"))) == [
    "2027-05-09 choice: A yes gives up France Shorts, whose news is due in time, on 2 May 2027.",
    "2027-05-09 choice: A yes gives up Spain Shorts, whose news is due in time, on 2 May 2027.",
  ]
}

test "a rival that's overdue but still pending isn't forgotten" {
  pack = spain_and(entry_in(:france, "2027-08-01", progress: sent(:waiting)))
  expect choices_in(pack, date: day("2027-05-10"))
    == ["2027-07-09 choice: A yes gives up Spain Shorts, whose news is due in time, on 2 May 2027."]
}

test "a choice isn't left to a rival that has no dates on the agenda" {
  // Spain would spoil the confirmed Japan, so she's not told to send to it.
  pack = pack_of([
    entry_in(:spain, "2027-06-01"),
    entry_in(:japan, "2027-07-01", progress: sent(:confirmed)),
    entry_in(:france, "2027-08-01", requires: :continental, progress: sent(:waiting)),
  ])
  expect choices_in(pack)
    == ["2027-07-09 choice: A yes gives up Spain Shorts, whose news is due in time, on 2 May 2027."]
}

test "one rival whose news comes too late makes the choice blind" {
  var pack = spain_and(entry_in(:france, "2027-08-01"))
  pack.add_entry(entry_in(:japan, "2027-09-01", progress: sent(:invited)))
  expect choices_in(pack)[0].starts_with("2027-05-09 blind_choice")
}

test "a confirmed rival is named, even if its own answer was due sooner" {
  var later = entry_in(:france, "2027-08-01", progress: sent(:confirmed))
  later.festival.notifies = day("2027-04-01")
  later.festival.reply_by = day("2027-04-08")
  expect choices_in(spain_and(later))
    == ["2027-05-09 choice: A yes gives up France Shorts, which you’ve already confirmed."]
}

test "a sent entry that's ruled out has no dates, but for the answer to an invitation" {
  var pack = pack_of([entry_in(:spain, "2027-06-01", progress: sent(:invited))])
  expect of(season.of(pack, today())).map(item => "{item.day} {item.title}")
    == ["2027-05-09 Answer Spain Shorts"]
  pack.add_screening(cinema_night(:ireland, "2026-12-01"))
  expect of(season.of(pack, today())).map(item => "{item.day} {item.title}")
    == ["2027-05-09 Answer Spain Shorts"]
  pack.set_progress(1, sent(:waiting))
  expect of(season.of(pack, today())) == []
}

test "a deadline's note gives the one that comes next, or says that there's none" {
  var pack = pack_of([entry_in(:spain, "2027-06-01")])
  pack.entries[1].festival.deadlines.push(Deadline {
    tier: :regular,
    day: day("2027-02-01"),
    fee: 30,
  })

  expect of(season.of(pack, today()))[0].notes
    == ["€19.99. After that it’s €30.00, until 1 Feb 2027."]
  expect of(season.of(pack, day("2027-02-02")))[0].notes == ["€40.00. This is its last deadline."]
}

test "an idea of her own has to be settled by its day" {
  idea = cinema_night(:ireland, "2027-04-30", is_confirmed: false)
  expect choices_in(pack_of([entry_in(:spain, "2027-06-01")], screenings: [idea])) == [
    "2027-04-30 blind_choice: A yes gives up Spain Shorts, whose news isn’t due until 2 May 2027, 2 days too late.",
  ]
}

test "a confirmed festival is on the agenda until it closes" {
  pack = pack_of([entry_in(:spain, "2027-06-01", progress: sent(:confirmed))])
  expect of(season.of(pack, day("2027-06-05"))).map(item => item.title)
    == ["Screening at Spain Shorts"]
  expect of(season.of(pack, day("2027-06-06"))) == []
}
