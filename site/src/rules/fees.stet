// What the entries have cost, and what's left to pay.
import time { Date }
import ./festival { Euros, Fee }
import ./outlook { Outlook }
import ./pack { Pack }
import ./season { Season }

// A fee that's due is `amount` until that day, and may rise to `at_most` after it.
pub type Charge = paid(amount: Fee) | due(amount: Fee, until: Date, at_most: Fee) | nothing

pub fn charge(season: Season, outlook: Outlook) -> Charge {
  claim if outlook.entry.progress is :sent(submission) { result == :paid(submission.paid) }

  // She's never asked to pay for a festival that can't take the film, or by a day that has gone.
  claim if result is :due(_, until, _) {
    outlook.entry.progress == :chosen
      and not outlook.is_ruled_out()
      and outlook.obstacles.is_empty()
      and season.today <= until
  }

  // One is due for every chosen festival that can take the film without breaking an agreement.
  spec this_festival = outlook.entry.festival
  spec deadline = this_festival.next_deadline(season.pack.film, season.today)
  claim (result is :due(_, _, _))
    == (outlook.entry.progress == :chosen
      and not outlook.is_ruled_out()
      and outlook.obstacles.is_empty()
      and not outlook.causes.any(it => it.later.is_fact)
      and deadline is not none)
  claim if result is :paid(_) { outlook.entry.progress is :sent(_) }
  claim if result is :due(amount, until, _) {
    deadline is some(it) and until == it.day and amount == this_festival.fee(it, season.pack.film)
  }

  // However late she leaves it she's quoted no more than `at_most`, and on some day just that.
  claim if result is :due(amount, until, at_most) {
    amount <= at_most and every it in this_festival.deadlines {
      if it.day > until and this_festival.next_deadline(season.pack.film, it.day) is some(quoted) {
        this_festival.fee(quoted, season.pack.film) <= at_most
      }
    }
  }

  claim if result is :due(amount, until, at_most) and at_most != amount {
    any it in this_festival.deadlines {
      it.day > until
        and this_festival.next_deadline(season.pack.film, it.day) is some(quoted)
        and this_festival.fee(quoted, season.pack.film) == at_most
    }
  }

  (festival, film) = (outlook.entry.festival, season.pack.film)
  if outlook.entry.progress is :sent(submission) { return :paid(submission.paid) }
  if outlook.entry.progress == :listed or season.verdict(outlook) is not (:clear | :contested) {
    return :nothing
  }

  next = festival.next_deadline(film, season.today) else return :nothing
  amount = festival.fee(next, film)
  later_fees = festival.deadlines_after(next.day, film).map(it => festival.fee(it, film))
  :due(amount, next.day, max(amount, later_fees.max() else amount))
}

pub data Totals { paid: Euros = 0, due: Euros = 0, due_at_most: Euros = 0 }

pub fn totals(season: Season) -> Totals {
  claim result.paid.units
    == season.outlooks.sum(it => if it.entry.progress is :sent(sent) { sent.paid.units } else { 0 })
      + season.pack.earlier_fees.sum(it => it.paid.units)
  claim result.due.units == season.outlooks.sum(it => if charge(season, it) is :due(amount, _, _) {
    amount.units
  } else {
    0
  })

  claim result.due_at_most.units
    == season.outlooks.sum(it => if charge(season, it) is :due(_, _, at_most) {
      at_most.units
    } else {
      0
    })

  var sums = Totals {}
  for outlook in season.outlooks {
    match charge(season, outlook) {
      :paid(amount) => sums.paid += amount
      :due(amount, _, at_most) => {
        sums.due += amount
        sums.due_at_most += at_most
      }
      :nothing => {}
    }
  }

  for it in season.pack.earlier_fees { sums.paid += it.paid }
  sums
}

// The total that she's shown is the pack's, which moving a festival on never changes.
pub proof fn the_total_paid_is_the_packs(pack: Pack, today: Date) {
  claim totals(season.of(pack, today)).paid.units == pack.total_paid()

  prove pack.entries.keys()
      .map(id => outlook.of(pack, id, today))
      .sum(it => if it.entry.progress is :sent(sent) { sent.paid.units } else { 0 })
    == pack.entries.keys()
      .sum(id => if pack.entries[id].progress is :sent(sent) { sent.paid.units } else { 0 })
  prove pack.entries.keys()
      .sum(id => if pack.entries[id].progress is :sent(sent) { sent.paid.units } else { 0 })
    == pack.entries.values().sum(it => if it.progress is :sent(sent) { sent.paid.units } else { 0 })
}
