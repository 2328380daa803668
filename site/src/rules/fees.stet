// What the entries have cost, and what's left to pay.
import time { Date }
import ./festival { Euros, Fee }
import ./outlook { Outlook }
import ./season { Season }

// A fee that's due is `amount` until that day, and may rise to `at_most` after it.
pub type Charge = paid(amount: Fee) | due(amount: Fee, until: Date, at_most: Fee) | nothing

pub fn charge(season: Season, outlook: Outlook) -> Charge {
  claim if outlook.entry.progress is :sent(submission) { result == :paid(submission.paid) }

  // She's never asked to pay for a festival that can't take the film, or by a day that has gone.
  claim if result is :due(_, until, _) {
    outlook.entry.progress == :chosen
      and not outlook.is_ruled_out()
      and outlook.obstacles.is_empty()
      and season.today <= until
  }

  (festival, film) = (outlook.entry.festival, season.pack.film)
  if outlook.entry.progress is :sent(submission) { return :paid(submission.paid) }
  if outlook.entry.progress == :listed or season.verdict(outlook) is not (:clear | :contested) {
    return :nothing
  }

  next = festival.next_deadline(film, season.today) else return :nothing
  dearest = festival.deadlines.filter(it => it.day >= next.day).max_by(it => it.fee) else next
  :due(festival.fee(next, film), next.day, festival.fee(dearest, film))
}

pub data Totals { paid: Euros = 0, due: Euros = 0, due_at_most: Euros = 0 }

pub fn totals(season: Season) -> Totals {
  var sums = Totals {}
  for outlook in season.outlooks {
    match charge(season, outlook) {
      :paid(amount) => sums.paid += amount
      :due(amount, _, at_most) => {
        sums.due += amount
        sums.due_at_most += at_most
      }
      :nothing => {}
    }
  }

  sums
}
