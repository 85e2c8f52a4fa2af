// Finds the unsold jobs that a win would make cheaper, or a handover dearer. The player is shown
// both, and Swift gambles on the first.
import ./costs { Rate }
import ./day { leaves_out }
import ./firms { Firm }
import ./market { Market, still_fits }
import ./offers { OfferPreview }
import ./quotes { Quote, added_cost, quote, takes_on }
import ./town { Job }

// A job's quote as things stand, and its quote once another job has been won or left out.
pub data CostChange { job: Job, now: Quote, then: Quote }

pub fn CostChange.rise(self) -> Int { @then.cost() - @now.cost() }

pub fn CostChange.fall(self) -> Int { @now.cost() - @then.cost() }

// Lists the later jobs that get cheaper if the firm wins the one that's up, by the largest fall.
pub fn falls(market: Market, firm: Firm, rate: Rate) -> List<CostChange> {
  // Though the win may never happen, the day that it would lead to is a real one.
  claim every change in result { change.then.day.supposed is none }

  if_won = market.next_quote(firm, rate).day
  var found = List<CostChange>()
  for job in market.unsold()[1..] {
    now = quote(market.day, firm, rate, job) else continue
    then = quote(if_won, firm, rate, job) else continue
    if then.cost() < now.cost() { found.push(CostChange { job, now, then }) }
  }

  found.sorted_by(change => -change.fall())
}

// Lists the unsold jobs that get dearer for you in an offer's supposed day. The one that's up for
// bids comes first, and then the others by the largest rise.
pub fn rises(market: Market, preview: OfferPreview, rate: Rate) -> List<CostChange> {
  proved require market.refusal(preview.job) is none
  proved require leaves_out(market.day, preview.day, preview.job)

  // Each rise is above $0, and is an unsold job's cheapest fit in the supposed day, less its quote.
  claim every change in result {
    market.unsold().has(change.job)
      and quote(market.day, :you, rate, change.job) == change.now
      and quote(preview.day, :you, rate, change.job) == change.then
      and change.rise() > 0
  }

  // It's achieved by a timetable that adds the job to your route in the supposed day, and still has
  // the offered job's old home emptied at the same time.
  claim every change in result {
    takes_on(preview.day, change.then.day, :you, change.job)
      and change.then.day.supposed == preview.day.supposed
      and change.rise()
        == added_cost(preview.day, change.then.day, :you, rate)
          - added_cost(market.day, change.now.day, :you, rate)
  }

  // No job that has a quote gets dearer without being listed.
  claim every job in market.unsold() {
    if quote(market.day, :you, rate, job) is some(now)
        and quote(preview.day, :you, rate, job) is some(then)
        and then.cost() > now.cost() {
      any change in result { change.job == job }
    }
  }

  claim every i in 1..result.size { comes_before(result[i - 1], result[i], market.unsold()[0]) }

  var found = List<CostChange>()
  for at, job in market.unsold() {
    invariant every change in found {
      market.sales.size < change.job.number <= market.sales.size + at
    }

    invariant every i in 0..found.size {
      every j in 0..i { found[j].job.number < found[i].job.number }
    }

    invariant every earlier in market.unsold()[..at] {
      if quote(market.day, :you, rate, earlier) is some(now)
          and quote(preview.day, :you, rate, earlier) is some(then)
          and then.cost() > now.cost() {
        any change in found { change.job == earlier }
      }
    }

    now = quote(market.day, :you, rate, job) else continue
    fit = quote(preview.day, :you, rate, job)

    // So the panic below is never reached.
    prove fit is not none by { still_fits(market, preview.day, preview.job, rate, job) }
    then = fit else panic("a job that has a quote still fits")
    if then.cost() > now.cost() { found.push(CostChange { job, now, then }) }
  }

  found.sorted_by(change => (change.job != market.unsold()[0], -change.rise()))
}

spec fn comes_before(change: CostChange, other: CostChange, up: Job) -> Bool {
  other.job != up
    and (change.job == up
      or change.rise() > other.rise()
      or (change.rise() == other.rise() and change.job.number < other.job.number))
}
