// A plain model of the rules, written from the brief and README.md, in a world so small that things
// often coincide. Only `World.pack` and its helpers use the real code. Keep the rest apart from it,
// or one slip would change both.
import time { Date }
import ./countries { Country }
import ./entry { Entry, Progress, Status, Submission }
import ./festival { Format }
import ./film { Screening }
import ./helpers { day, entry_in, pack_of, shifted, today }
import ./outlook { Verdict }
import ./pack { Pack }
import ./premiere { Area, Clause, Definition, Kind, Premiere, Source }

pub table Land | country: Country {
  home         | :ireland
  near         | :france
  far          | :japan
  beside_far   | :india
}

// Days are counted from 1 June.
pub type Offset = Int where 0 <= it <= 6
pub type Heads = Int where 0 <= it <= 2
pub type Stage = listed | chosen | waiting | invited | confirmed | rejected | withdrawn
pub type Hitch = too_long | too_old | finished_too_late | missed_deadline

// A private screening has a case of its own, so that it's drawn often.
pub type Setting = other(Kind) | private_for(Heads?)

pub data Shown { land: Land?, setting: Setting, on_day: Offset, is_confirmed: Bool }

// A screening or a festival, by its index.
pub type Index = Int where 0 <= it <= 3
pub type Record = own(Index) | festival(Index)

pub data Entered {
  land: Land,
  format: Format,
  opens: Offset,
  is_long: Bool,
  answer: Offset,
  slot: Offset?,
  stage: Stage,
  hitch: Hitch?,
  requires: Premiere,
  declared: Premiere,
  ignores: List<Kind>,
  ignores_private: Bool,
  crowd_limit: Heads?,
  overlooks: List<Record>,
}

pub data World { own: List<Shown>, entered: List<Entered>, is_student_film: Bool }

pub fn World.of(own: [Shown], entered: [Entered], is_student_film: Bool) -> World {
  World { own: own[..min(3, own.size)], entered: entered[..min(6, entered.size)], is_student_film }
}

pub fn festival_name(index: Int) -> Text { "Festival {index}" }

fn screening_name(index: Int) -> Text { "Screening {index}" }

pub fn june(offset: Int) -> Date { shifted(day("2027-06-01"), offset) }

// The real pack. A festival's id in it is its index here, plus 1.
pub fn World.pack(self) -> Pack {
  var pack = pack_of([])
  pack.film.is_student_film = @is_student_film
  for index, it in @own { pack.add_screening(it.screening(screening_name(index))) }
  for index, it in @entered { pack.add_entry(it.entry(festival_name(index))) }
  for index, at in @entered {
    for record in at.overlooks {
      if pack.event(record.source()) is some(other) {
        pack.overlook(pack.entries[index + 1].event(index + 1), other)
      }
    }
  }

  pack
}

pub fn Record.source(self) -> Source {
  match self {
    :own(index) => :screening(index + 1)
    :festival(index) => :entry(index + 1)
  }
}

fn Shown.screening(self, name: Str) -> Screening {
  area: Area = if @land is some(land) { :within(land.country) } else { :worldwide }
  audience: Size? = if @setting is :private_for(some(heads)) { heads } else { none }
  Screening { name, kind: @kind(), area, day: june(@on_day), audience, is_confirmed: @is_confirmed }
}

fn Entered.entry(self, name: Str) -> Entry {
  progress: Progress = if Status.from_name(@stage.name) is some(status) {
    :sent(Submission { status, paid: 25, declared: @declared, slot: @slot.map(it => june(it)) })
  } else if @stage == :listed {
    :listed
  } else {
    :chosen
  }

  var made = entry_in(@land.country, "2027-06-01", requires: @requires, progress: progress)
  made.festival.name = name
  made.festival.closes = june(@closes())
  made.festival.opens = june(@opens)
  made.festival.notifies = june(@answer_by() - 1)
  made.festival.reply_by = june(@answer_by())
  made.festival.format = @format
  made.festival.definition = Definition {
    counted: Kind.all.filter(kind => @counts(kind)),
    crowd_limit: if @crowd_limit is some(limit) { limit } else { none },
  }

  match @hitch {
    some(:too_long) => made.festival.max_minutes = 14
    some(:too_old) => made.festival.completed_since = day("2026-11-02")
    some(:missed_deadline) => for edit it in made.festival.deadlines {
      it.day = shifted(today(), -1)
    }
    some(:finished_too_late) => for edit it in made.festival.deadlines {
      it.day = day("2026-10-31")
    }
    none => {}
  }

  made
}

// The model itself begins here.
fn Shown.kind(self) -> Kind {
  if @setting is :other(kind) { kind } else { :private }
}

fn Entered.counts(self, kind: Kind) -> Bool {
  not @ignores.has(kind) and not (kind == :private and @ignores_private)
}

pub fn Record.name(self) -> Text {
  match self {
    :own(index) => screening_name(index)
    :festival(index) => festival_name(index)
  }
}

pub fn Entered.excuses(self, name: Str) -> Bool { @overlooks.any(it => it.name() == name) }

fn Entered.closes(self) -> Int {
  @opens + if @is_long { 2 } else { 0 }
}

// It invites on the day before this one.
fn Entered.answer_by(self) -> Int { min(@answer, @opens) }

fn Entered.known_day(self) -> Offset? {
  slot = try @slot
  if @stage == :confirmed and @opens <= slot <= @closes() { slot } else { none }
}

pub fn Entered.is_overdue(self, now: Offset) -> Bool {
  (@stage == :waiting and now >= @answer_by()) or (@stage == :invited and now > @answer_by())
}

pub fn Entered.may_have_screened(self, now: Offset) -> Bool {
  (@stage == :confirmed or @is_overdue(now)) and now >= (@known_day() else @opens)
}

pub fn Entered.may_still_screen(self, now: Offset) -> Bool {
  @stage == :confirmed and now <= (@known_day() else @closes())
}

fn Entered.shown(self) -> Shown {
  kind: Kind = match @format {
    :cinema => :festival
    :student => :student_festival
    :online => :online
  }

  Shown {
    land: if @format == :online { none } else { some(@land) },
    setting: :other(kind),
    on_day: @known_day() else @opens,
    is_confirmed: @stage == :confirmed,
  }
}

fn territory(premiere: Premiere, host: Land) -> List<Land> {
  match premiere {
    :world => [:home, :near, :far, :beside_far]
    :international => [host, :near, :far, :beside_far]
    :continental => if host is :home | :near { [:home, :near] } else { [:far, :beside_far] }
    :national => [host]
    :no_premiere => []
  }
}

pub fn Shown.may_precede(self, at: Entered) -> Bool {
  if at.known_day() is some(known) { @on_day <= known } else { @on_day <= at.closes() }
}

// The rule by which this showing spends `premiere` at a festival, if it does.
pub fn Shown.spends(self, premiere: Premiere, at: Entered) -> Clause? {
  if not @may_precede(at) { return none }
  if not territory(premiere, at.land).any(it => @land is none or @land == some(it)) { return none }
  if at.counts(@kind()) { return :counts_kind(@kind()) }
  limit = try at.crowd_limit
  is_small = @setting is :private_for(some(heads)) and heads <= limit
  if @kind() == :private and not is_small { :crowd_over(limit) } else { none }
}

pub fn World.is_eligible(self, at: Entered) -> Bool {
  if at.format == :student and not @is_student_film { return false }
  hitch = at.hitch else return true
  match hitch {
    :too_long | :too_old => false
    :finished_too_late => at.stage is not (:listed | :chosen)
    :missed_deadline => at.stage != :listed
  }
}

pub fn World.is_in_play(self, at: Entered) -> Bool {
  at.stage is :waiting | :invited | :confirmed or (at.stage == :chosen and @is_eligible(at))
}

// Every fact and possibility apart from the festival at `index`, by name.
pub fn World.others(self, index: Int) -> Map<Text, Shown> {
  var others = Map<Text, Shown>()
  for other, it in @own { others[screening_name(other)] = it }
  for other, it in @entered {
    if other != index and @is_in_play(it) { others[festival_name(other)] = it.shown() }
  }

  others
}

// The premieres that the facts leave at a festival, from the best down to :no_premiere.
pub fn World.left(self, index: Int, if_all_go_ahead: Bool = false) -> List<Premiere> {
  showings = @others(index).values().filter(it => it.is_confirmed or if_all_go_ahead)
  Premiere.all.filter(level => showings.all(it => it.spends(level, @entered[index]) is none))
}

pub data Party { name: Text, is_fact: Bool }

pub data Clash {
  earlier: Party,
  later: Party,
  premiere: Premiere,
  is_promised: Bool,
  clause: Clause,
}

fn World.clash(self, name: Str, shown: Shown, index: Int) -> Clash? {
  at = @entered[index]
  if at.excuses(name) { return none }
  is_binding = at.stage == :confirmed and @left(index).has(at.declared)
  is_promised = is_binding and not shown.is_confirmed and shown.spends(at.requires, at) is none
  premiere = if is_promised { at.declared } else { at.requires }
  Clash {
    earlier: Party { name, is_fact: shown.is_confirmed },
    later: Party { name: festival_name(index), is_fact: at.stage == :confirmed },
    premiere,
    is_promised,
    clause: try shown.spends(premiere, at),
  }
}

fn World.suffered(self, index: Int) -> List<Clash> {
  var found = List<Clash>()
  for name, shown in @others(index) {
    if @clash(name, shown, index) is some(clash) { found.push(clash) }
  }

  found
}

pub fn World.is_ruled_out(self, index: Int) -> Bool {
  @suffered(index).any(it => it.earlier.is_fact)
}

fn World.caused(self, index: Int) -> List<Clash> {
  var found = List<Clash>()
  for other, at in @entered {
    if other == index or not @is_in_play(at) { continue }
    if @clash(festival_name(index), @entered[index].shown(), other) is some(it) { found.push(it) }
  }

  found
}

pub fn World.clashes(self) -> List<Clash> {
  var found = List<Clash>()
  for index, at in @entered {
    if @is_in_play(at) { found.append(@suffered(index)) }
  }

  found
}

// Whether it's a possibility that a fact has ruled out.
fn World.is_lost(self, party: Party) -> Bool {
  not party.is_fact and @clashes().any(it => it.earlier.is_fact and it.later == party)
}

pub fn World.is_moot(self, clash: Clash) -> Bool {
  parties = [clash.earlier, clash.later]
  parties.all(it => not it.is_fact) and parties.any(it => @is_lost(it))
}

pub fn World.given_up_for(self, index: Int) -> List<Text> {
  parties = @suffered(index).map(it => it.earlier) + @caused(index).map(it => it.later)
  @others(index).keys().filter(name => parties.any(it => it.name == name and not @is_lost(it)))
}

pub fn World.verdict(self, index: Int) -> Verdict {
  at = @entered[index]
  if at.stage is :rejected | :withdrawn { return :over }
  if @is_ruled_out(index) { return :ruled_out }
  if at.stage == :confirmed { return :confirmed }
  if not @is_eligible(at) { return :ineligible }
  if @caused(index).any(it => it.later.is_fact) { return :would_spoil }
  if at.stage == :chosen and at.hitch == some(Hitch.missed_deadline) { return :unmarked }
  if @given_up_for(index).is_empty() { :clear } else { :contested }
}

// The last day on which a possibility can be settled.
pub fn World.last_chance(self, party: Party) -> Int {
  for index, it in @own {
    if screening_name(index) == party.name { return it.on_day }
  }

  @entered[@index_of(party) else panic("it's a screening or a festival")].answer_by()
}

// An unsent entry that she'd have to turn down has no dates.
pub fn World.has_dates(self, party: Party) -> Bool {
  index = @index_of(party) else return true
  @entered[index].stage != :chosen or @verdict(index) != :would_spoil
}

fn World.index_of(self, party: Party) -> Int? {
  (try party.name.strip_prefix("Festival ")).to_int()
}

// A festival's dates in its next edition, found by trying one year after another.
pub fn next_edition_dates(dates: [Date], last_deadline: Date, now: Date) -> List<Date>? {
  if last_deadline >= now { return none }
  var years = 1
  while same_day(last_deadline, years) < now { years += 1 }
  dates.map(it => same_day(it, years))
}

fn same_day(date: Date, years_on: Int) -> Date {
  year = date.year + years_on
  Date.of(year, date.month, date.day) else day("{year}-02-28")
}
