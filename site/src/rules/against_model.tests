// Compares the real rules with those in model.tests, on generated packs.
import time { Date }
import ./agenda
import ./conflicts { Conflict }
import ./effects
import ./fees
import ./festival { Deadline, Festival }
import ./helpers { day, festival_in, moved_on, shifted, today }
import ./letter
import ./model { Clash, Entered, Hitch, Offset, Party, Shown, Stage, World, festival_name, june }
import ./reminders
import ./season as seasons
import ./sheet
import ./words

fn as_clashes(conflicts: [Conflict]) -> List<Clash> {
  in_order(conflicts.map(it => Clash {
    earlier: Party { name: it.earlier.name, is_fact: it.earlier.is_fact },
    later: Party { name: it.later.name, is_fact: it.later.is_fact },
    premiere: it.premiere,
    is_promised: it.is_promised,
    clause: it.clause,
  }))
}

fn in_order(clashes: [Clash]) -> List<Clash> {
  clashes.sorted_by(it => "{it.earlier.name} {it.later.name}")
}

test "each conflict has the model's two events and rule" (
  own: List<Shown>,
  entered: List<Entered>,
  is_student_film: Bool,
) {
  world = World.of(own, entered, is_student_film)
  season = seasons.of(world.pack(), today())
  expected = in_order(world.clashes())
  expect as_clashes(season.conflicts) == expected
  expect as_clashes(season.live_conflicts()) == expected.filter(it => not world.is_moot(it))
  expect as_clashes(season.moot_conflicts()) == expected.filter(it => world.is_moot(it))
}

test "each festival has the model's premiere, verdict and cost" (
  own: List<Shown>,
  entered: List<Entered>,
  is_student_film: Bool,
) {
  world = World.of(own, entered, is_student_film)
  season = seasons.of(world.pack(), today())
  for index, at in world.entered {
    found = season.outlook(index + 1) else panic("every festival has an outlook")
    (left, is_confirmed) = (world.left(index), at.stage == :confirmed)
    expect found.premiere == left[0]
    expect found.fallback == world.left(index, if_all_go_ahead: true)[0]
    expect season.verdict(found) == world.verdict(index)
    expect season.rivals(found).map(it => it.name).sorted() == world.given_up_for(index).sorted()
    expect season.world_premiere_hosts().has(found) == (is_confirmed and left.has(:world))
    expect season.contenders().has(found)
      == (world.is_in_play(at) and not is_confirmed and not world.is_ruled_out(index))
  }
}

test "each entry is charged for, prepared and corrected as the model says" (
  own: List<Shown>,
  entered: List<Entered>,
  is_student_film: Bool,
) {
  world = World.of(own, entered, is_student_film)
  season = seasons.of(world.pack(), today())
  for index, at in world.entered {
    found = season.outlook(index + 1) else panic("every festival has an outlook")
    (left, verdict) = (world.left(index), world.verdict(index))
    expect (fees.charge(season, found) is :due(_, _, _))
      == (at.stage == :chosen and verdict is :clear | :contested)
    expect (found.false_declaration() is not none)
      == (at.stage is :waiting | :invited | :confirmed and not left.has(at.declared))

    prepared = sheet.prepare(season, found)
    expect (prepared is not none) == (verdict is :clear | :contested | :confirmed)
    paper = prepared else continue

    // The world premiere is named alone. Without it, so is each other that's left.
    continent = if at.land is :home | :near { "European" } else { "Asian" }
    names: List<Text> = ["world", "international", continent, "national"]
    expected = if left.has(:world) { [:world] } else { left.filter(it => it != :no_premiere) }
    expect names.filter(name => paper.declaration.contains("the {name} premiere"))
      == expected.map(it => names[Int(it)])

    disclosed = paper.history.map(
      line => (Text(line.cut(':').0), line.contains("(counts under"), line.contains("exception"))
    )
    var earlier = List<(Text, Bool, Bool)>()
    for name, it in world.others(index) {
      if it.is_confirmed and it.may_precede(at) {
        counts = it.spends(:world, at) is not none
        earlier.push((name, counts, counts and at.excuses(name)))
      }
    }

    expect disclosed.sorted() == earlier.sorted()
  }
}

test "a conflict that can be avoided is on the agenda by the day that its first side is due" (
  own: List<Shown>,
  entered: List<Entered>,
) {
  world = World.of(own, entered, true)
  items = agenda.of(seasons.of(world.pack(), today())).filter(it => it.is_choice())
  for clash in world.clashes() {
    if clash.earlier.is_fact or clash.later.is_fact or world.is_moot(clash) { continue }
    first = [clash.earlier, clash.later]
        .filter(it => world.has_dates(it))
        .min_by(it => world.last_chance(it))
      else continue
    second = if first == clash.earlier { clash.later } else { clash.earlier }
    expect items.any(it => {
      it.day == june(world.last_chance(first))
        and it.title.contains(first.name)
        and it.notes.any(note => note.contains(second.name))
    })
  }
}

test "a preview names each festival where a change takes a premiere away" (
  was: Shown,
  now: Shown,
  entered: List<Entered>,
  stage: Stage?,
) {
  before = World.of([was], entered, true)
  var after = World.of([now], entered, true)
  if stage is some(next) and not entered.is_empty() { after.entered[0].stage = next }
  found = effects.between(seasons.of(before.pack(), today()), seasons.of(after.pack(), today()))
  for index, at in after.entered {
    if not after.is_in_play(at) { continue }
    lost = before.left(index).filter(it => not after.left(index).has(it))
    if before.is_ruled_out(index) {
      expect found.downgrades.any(it => it.id == index + 1) == not lost.is_empty()
      continue
    }

    expect found.setbacks.any(it => it.earlier.is_fact and it.later.source == :entry(index + 1))
      == after.is_ruled_out(index)
    expect found.downgrades.any(it => it.id == index + 1)
      == (not lost.is_empty() and not after.is_ruled_out(index))
  }
}

test "each letter offers the best premiere that the facts and its one event leave" (
  own: List<Shown>,
  entered: List<Entered>,
) {
  world = World.of(own, entered, true)
  pack = world.pack()
  for conflict in seasons.of(pack, today()).conflicts {
    :entry(id) = conflict.later.source else panic("the later event is a festival")
    at = world.entered[id - 1]
    other = world.others(id - 1)[conflict.earlier.name]
    best = world.left(id - 1).filter(level => other.spends(level, at) is none)[0]
    continent = if at.land is :home | :near { "European" } else { "Asian" }
    offers: List<Text> = ["world", "international", continent, "national"]
    expect letter.write(conflict, pack).contains(
      if offers.get(Int(best)) is some(name) {
        "offer you is the {name} premiere."
      } else {
        "no premiere would be left"
      }
    )
  }
}

// A confirmed festival that promises more than it requires is seldom drawn, so this makes one.
fn with_a_promise(own: [Shown], promised: Entered, entered: [Entered]) -> World {
  first = Entered { ..promised, stage: :confirmed, requires: :national, opens: 4, slot: none }
  World.of(own[..min(2, own.size)], [first] + entered[..min(3, entered.size)], true)
}

test "beside a promise, each conflict, verdict and cost is the model's" (
  own: List<Shown>,
  promised: Entered,
  entered: List<Entered>,
) {
  world = with_a_promise(own, promised, entered)
  season = seasons.of(world.pack(), today())
  expect as_clashes(season.conflicts) == in_order(world.clashes())
  for index, _ in world.entered {
    found = season.outlook(index + 1) else panic("every festival has an outlook")
    expect season.verdict(found) == world.verdict(index)
    expect season.rivals(found).map(it => it.name).sorted() == world.given_up_for(index).sorted()
  }

  for it in season.conflicts {
    if it.is_promised { expect season.live_conflicts().has(it) }
  }
}

test "a preview warns of just the new facts that break a true promise and nothing more" (
  added: Shown,
  own: List<Shown>,
  promised: Entered,
  entered: List<Entered>,
) {
  before = with_a_promise(own, promised, entered)
  after = World { ..before, own: before.own + [added] }
  found = effects.between(seasons.of(before.pack(), today()), seasons.of(after.pack(), today()))
  for index, at in before.entered {
    is_broken = at.stage == :confirmed
      and before.left(index).has(at.declared)
      and not after.left(index).has(at.declared)
      and added.spends(at.requires, at) is none
      and not at.excuses("Screening {before.own.size}")
    expect found.broken_promises.count(it => it.later.source == :entry(index + 1))
      == if is_broken { 1 } else { 0 }
    if is_broken { expect found.is_costly() }
  }
}

test "a preview is all clear only if no festival that she could still enter loses a premiere" (
  added: Shown,
  entered: List<Entered>,
) {
  (before, after) = (World.of([], entered, true), World.of([added], entered, true))
  found = effects.between(seasons.of(before.pack(), today()), seasons.of(after.pack(), today()))
  for index, at in before.entered {
    is_open = before.verdict(index) is not (:over | :ruled_out | :ineligible)
    loses = is_open and (after.left(index) != before.left(index) or after.is_ruled_out(index))
    if loses { expect not found.is_empty() }
    expect found.forfeits.filter(it => it.id == index + 1).map(it => it.is_ruled_out)
      == if loses and at.stage == :listed { [after.verdict(index) == :ruled_out] } else { [] }
  }
}

test "a new record's preview has its live conflicts, and is all clear just if it costs nothing" (
  own: List<Shown>,
  entered: List<Entered>,
  screening: Shown,
  festival: Entered?,
) {
  before = World.of(own[..min(2, own.size)], entered[..min(4, entered.size)], true)
  (name, after) = if festival is some(added) {
    chosen = Entered { ..added, stage: :chosen }
    (festival_name(before.entered.size), World { ..before, entered: before.entered + [chosen] })
  } else {
    ("Screening {before.own.size}", World { ..before, own: before.own + [screening] })
  }

  found = seasons.of(before.pack(), today()).effects_of(none, pack => pack = after.pack())
  its_own = after.clashes()
    .filter(it => not after.is_moot(it) and (it.earlier.name == name or it.later.name == name))
  expect as_clashes(found.setbacks + found.other_conflicts) == in_order(its_own)

  var is_free = its_own.is_empty()
  for index, at in before.entered {
    loses_premiere = after.left(index) != before.left(index)
    if before.is_in_play(at) and loses_premiere { is_free = false }
    if at.stage == :listed
        and before.verdict(index) is not (:ruled_out | :ineligible)
        and (loses_premiere or after.is_ruled_out(index)) {
      is_free = false
    }
  }

  expect found.is_empty() == is_free
}

test "on any day, she's reminded of just the claims that the model finds untrue" (
  own: List<Shown>,
  entered: List<Entered>,
  is_student_film: Bool,
  now: Offset,
) {
  world = World.of(own, entered, is_student_film)
  found = reminders.of(seasons.of(world.pack(), june(now)))
  for index, at in world.entered {
    expect found.any(it => it.starts_with("{festival_name(index)} was offered"))
      == (at.stage is :waiting | :invited | :confirmed and not world.left(index).has(at.declared))
  }
}

test "a pack has the same possibilities, conflicts and costs on every day" (
  own: List<Shown>,
  entered: List<Entered>,
  is_student_film: Bool,
  other_day: Date,
) {
  pack = World.of(own, entered, is_student_film).pack()
  (was, now) = (seasons.of(pack, today()), seasons.of(pack, other_day))
  expect now.in_play().map(it => it.id) == was.in_play().map(it => it.id)
  expect now.live_conflicts() == was.live_conflicts()
  expect now.moot_conflicts() == was.moot_conflicts()
  expect now.contenders().map(it => (it.id, now.rivals(it)))
    == was.contenders().map(it => (it.id, was.rivals(it)))
}

test "she's asked about just the chosen festivals that are in play and past their last deadline" (
  own: List<Shown>,
  entered: List<Entered>,
  is_student_film: Bool,
  is_june: Bool,
) {
  world = World.of(own, entered, is_student_film)
  found = reminders.of(seasons.of(world.pack(), if is_june { june(0) } else { today() }))
  for index, at in world.entered {
    is_past = is_june or at.hitch == some(Hitch.missed_deadline)
    expect found.any(it => it.starts_with("Did you send the film to {festival_name(index)} "))
      == (at.stage == :chosen and world.is_in_play(at) and is_past)
  }
}

test "she's asked about just the news and the answers that are overdue, whatever else is wrong" (
  own: List<Shown>,
  entered: List<Entered>,
  is_student_film: Bool,
  now: Offset,
) {
  world = World.of(own, entered, is_student_film)
  found = reminders.of(seasons.of(world.pack(), june(now)))
  for index, at in world.entered {
    expect found.any(it => it.starts_with("{festival_name(index)} was due to send its news"))
      == (at.stage == :waiting and at.is_overdue(now))
    expect found.any(it => it.starts_with("Your answer to {festival_name(index)} was due"))
      == (at.stage == :invited and at.is_overdue(now))
  }
}

test "after the last deadlines, the agenda is as it was on that day, but for the deadlines" (
  own: List<Shown>,
  entered: List<Entered>,
) {
  pack = World.of(own, entered, true).pack()
  expect agenda.of(seasons.of(pack, day("2027-02-21")))
    == agenda.of(seasons.of(pack, day("2027-02-20"))).filter(it => it.topic != :deadline)
}

test "nothing advises withdrawing from a screening that may have taken place" (
  own: List<Shown>,
  entered: List<Entered>,
  is_student_film: Bool,
  now: Offset,
) {
  world = World.of(own, entered, is_student_film)
  season = seasons.of(world.pack(), june(now))
  found = reminders.of(season)
  on_agenda = agenda.of(season).flat_map(it => it.notes + [it.title])
  for index, at in world.entered {
    name = festival_name(index)
    if not at.may_have_screened(now) {
      expect found.any(it => it.starts_with("Withdraw from {name},"))
        == (at.stage is :waiting | :invited | :confirmed
          and world.verdict(index) is :ruled_out | :would_spoil | :ineligible)
      continue
    }

    outlook = season.outlook(index + 1) else panic("every festival has an outlook")
    on_card = words.reasons(season, outlook) + [words.headline(season.verdict(outlook), outlook)]
    expect not on_card.any(
      it => it.lower_ascii().contains("withdraw") or it.contains("turned down")
    )
    expect not (found + on_agenda).any(
      it => it.lower_ascii().contains("withdraw from {name.lower_ascii()}")
    )

    // Each fact that breaks its rule is still named, and if it's confirmed she's told to own up.
    for clash in world.clashes().filter(it => it.earlier.is_fact and it.later.name == name) {
      if at.stage != :confirmed {
        expect found.any(
          it => it.contains("{clash.earlier.name} rules out {name}. {name} requires")
        )
        continue
      }

      expect found.any(it => {
        it.starts_with("Tell {name}")
          and it.contains("{clash.earlier.name} breaks your agreement with {name}. {name} requires")
      })
    }
  }
}

test "every invitation is on the agenda, and one that's ruled out says by what and is no choice" (
  own: List<Shown>,
  entered: List<Entered>,
  is_student_film: Bool,
) {
  world = World.of(own, entered, is_student_film)
  items = agenda.of(seasons.of(world.pack(), today()))
  for index, at in world.entered {
    if at.stage != :invited { continue }
    party = Party { name: festival_name(index), is_fact: false }
    [answer] =
      items.filter(it => it.title == "Answer {party.name}") else panic("there should be one")
    expect answer.day == june(world.last_chance(party))
    if world.verdict(index) != :ruled_out { continue }

    facts = world.clashes().filter(it => it.earlier.is_fact and it.later == party)
    expect answer.notes.map(note => Text(note.cut('.').0)).sorted()
      == facts.map(it => "{it.earlier.name} rules out {party.name}").sorted()
    expect not items.any(
      it => it.is_choice() and (it == answer or it.notes.any(note => note.contains(party.name)))
    )
  }
}

test "she's warned of the limits of just the confirmed festivals that may still show the film" (
  own: List<Shown>,
  entered: List<Entered>,
  is_student_film: Bool,
  now: Offset,
) {
  world = World.of(own, entered, is_student_film)
  found = reminders.of(seasons.of(world.pack(), june(now)))
  for index, at in world.entered {
    expect found.any(it => it.starts_with("Tell {festival_name(index)} that the film no longer"))
      == (at.may_still_screen(now) and not world.is_eligible(at))
  }
}

type YearsOn = Int where 0 <= it <= 5

// A day around the end of February, from 2027 on.
data NearLeapDay { years: YearsOn, days: Offset }

fn NearLeapDay.date(self) -> Date { shifted(day("{2027 + @years}-02-25"), @days) }

fn dates_of(festival: Festival) -> List<Date> {
  festival.deadlines.map(it => it.day)
    + [festival.notifies, festival.reply_by, festival.opens, festival.closes]
    + [festival.completed_since].filter_map(it => it)
}

test "a next edition has the model's dates, in whatever order its deadlines are" (
  early: NearLeapDay,
  late: NearLeapDay,
  news: NearLeapDay,
  opens: NearLeapDay,
  oldest: NearLeapDay?,
  now: NearLeapDay,
) {
  festival = Festival {
    ..festival_in(:france, "{opens.date()}"),
    deadlines: [early, late].map(it => Deadline { tier: :regular, day: it.date(), fee: 5 }),
    notifies: news.date(),
    reply_by: shifted(news.date(), 1),
    completed_since: oldest.map(it => it.date()),
  }

  last = if early.date() < late.date() { late.date() } else { early.date() }
  expect festival.next_edition(now.date()).map(dates_of)
    == model.next_edition_dates(dates_of(festival), last, now.date())
}

test "moving any festival on drops its exceptions, and leaves what's paid, facts and others alone" (
  own: List<Shown>,
  entered: List<Entered>,
) {
  world = World.of(own, entered, true)
  was = world.pack()
  for index, at in world.entered {
    now = moved_on(was, index + 1, "2027-06-03")
    if at.stage == :confirmed {
      expect now == was
      continue
    }

    expect now.entries[index + 1].progress == :chosen
    expect now.entries[index + 1].festival.opens == shifted(day("2028-06-01"), at.opens)
    expect fees.totals(seasons.of(now, june(2))).paid == fees.totals(seasons.of(was, june(2))).paid
    expect now.events().filter(it => it.is_fact) == was.events().filter(it => it.is_fact)
    expect now.entries[index + 1].overlooks.is_empty()
    for id, entry in was.entries {
      if id == index + 1 { continue }
      expect now.overlooked_by(now.entries[id]).map(it => it.name).sorted()
        == was.overlooked_by(entry)
          .map(it => it.name)
          .filter(it => it != festival_name(index))
          .sorted()
      expect now.entries[id].festival == entry.festival
        and now.entries[id].progress == entry.progress
    }
  }
}
