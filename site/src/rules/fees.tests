import ./agenda
import ./entry { Entry }
import ./festival { Deadline }
import ./helpers { day, entry_in, moved_on, pack_of, sent, shifted, today }
import ./words

fn charge_for(entry: Entry, date: Date = today()) -> Charge {
  whole = season.of(pack_of([entry]), date)
  charge(whole, whole.outlooks[0])
}

// The early deadline is on 20 January.
fn with_fees(early: Fee, late: Fee, late_day: Str) -> Entry {
  var entry = entry_in(:france, "2027-07-01")
  entry.festival.deadlines[0].fee = early
  entry.festival.deadlines[1] = Deadline { tier: :late, day: day(late_day), fee: late }
  entry
}

test "the fee that's due is the next deadline's, with the discount" {
  var entry = with_fees(20, 40, "2027-02-20")
  entry.festival.student_discount = 25
  expect charge_for(entry, date: day("2027-01-20")) == :due(15, day("2027-01-20"), 30)
  expect charge_for(entry, date: day("2027-01-21")) == :due(30, day("2027-02-20"), 30)
  expect charge_for(entry, date: day("2027-02-21")) == :nothing
}

test "a fee that falls later costs nothing extra" {
  expect charge_for(with_fees(20, 5, "2027-02-20")) == :due(20, day("2027-01-20"), 20)
}

test "of two deadlines on one day the cheaper is quoted, and the other isn't a later fee" {
  expect charge_for(with_fees(20, 40, "2027-01-20")) == :due(20, day("2027-01-20"), 20)
  expect charge_for(with_fees(40, 20, "2027-01-20")) == :due(20, day("2027-01-20"), 20)
}

// The regular deadline is on the same day as the late one, and is dearer.
fn with_tie() -> Entry {
  var entry = with_fees(10, 20, "2027-02-20")
  entry.festival.deadlines.insert(1, Deadline { tier: :regular, day: day("2027-02-20"), fee: 30 })
  entry
}

test "of two later deadlines on one day, only the cheaper is a fee that she may come to pay" {
  expect charge_for(with_tie()) == :due(10, day("2027-01-20"), 20)
}

test "of two later deadlines on one day, the agenda gives the cheaper" {
  expect agenda.of(season.of(pack_of([with_tie()]), today()))[0].notes
    == ["€10.00. After that it’s €20.00, until 20 Feb 2027."]
}

test "a fee stays paid when the entry is over, and none is due for one that's only listed" {
  entries = [sent(:rejected), sent(:withdrawn), :listed, :chosen].map(progress => {
    entry_in(:france, "2027-07-01", progress: progress)
  })

  expect totals(season.of(pack_of(entries), today()))
    == Totals { paid: 50, due: 19.99, due_at_most: 40 }
}

type DaysAhead = Int where 0 <= it <= 3

test "what she's told of later fees is what she's quoted when their days come" (
  drawn: List<(DaysAhead, u8)>,
) {
  var entry = entry_in(:france, "2027-07-01")
  entry.festival.deadlines = drawn.map(((days, euros)) => {
    Deadline { tier: :regular, day: shifted(today(), days), fee: Euros.units(Int(euros) * 100) }
  })

  :due(_, until, at_most) = charge_for(entry) else return
  var quotes = List<Fee>()
  for days in 0..=3 {
    if charge_for(entry, date: shifted(today(), days)) is :due(fee, _, _) { quotes.push(fee) }
  }

  expect quotes.max() == some(at_most)
  expect agenda.of(season.of(pack_of([entry]), today()))[0].notes[0].ends_with(
    if charge_for(entry, date: shifted(until, 1)) is :due(fee, next, _) {
      "After that it’s {words.money(fee)}, until {words.date(next)}."
    } else {
      "This is its last deadline."
    }
  )
}

test "each earlier edition's fee stays paid, even once the festival has been removed" {
  var pack = pack_of([entry_in(:france, "2027-07-01", progress: sent(:rejected))])
  pack.entries[1].festival.completed_since = none
  pack = moved_on(pack, 1, "2027-03-01")
  expect totals(season.of(pack, day("2027-03-01")))
    == Totals { paid: 25, due: 19.99, due_at_most: 40 }

  // She misses 2028, and withdraws from 2029.
  pack = moved_on(pack, 1, "2028-03-01")
  pack.set_progress(1, sent(:withdrawn))
  pack = moved_on(pack, 1, "2029-03-01")
  pack.remove_entry(1)
  expect pack.earlier_fees.map(it => (it.year, it.paid)) == [(2027, 25), (2029, 25)]
  expect totals(season.of(pack, day("2029-03-01"))) == Totals { paid: 50 }
}
