// Finds the unsold jobs that a handover would make dearer for you.
import ./costs { Rate }
import ./day { leaves_out }
import ./market { Market, still_fits }
import ./offers { OfferPreview }
import ./quotes { Quote, added_cost, quote, takes_on }
import ./town { Job }

// A job's quote as things stand, and its cheapest fit in an offer's supposed day.
pub data Rise { job: Job, now: Quote, supposed: Quote }

pub fn Rise.dollars(self) -> Int { @supposed.cost() - @now.cost() }

// Lists the job that's up for bids first, and then the others by the largest rise.
pub fn rises(market: Market, preview: OfferPreview, rate: Rate) -> List<Rise> {
  proved require market.refusal(preview.job) is none
  proved require leaves_out(market.day, preview.day, preview.job)

  // Each rise is above $0, and is an unsold job's cheapest fit in the supposed day, less its quote.
  claim every rise in result {
    market.unsold().has(rise.job)
      and quote(market.day, :you, rate, rise.job) == rise.now
      and quote(preview.day, :you, rate, rise.job) == rise.supposed
      and rise.dollars() > 0
  }

  // It's achieved by a timetable that adds the job to your route in the supposed day, and still has
  // the offered job's old home emptied at the same time.
  claim every rise in result {
    takes_on(preview.day, rise.supposed.day, :you, rise.job)
      and rise.supposed.day.supposed == preview.day.supposed
      and rise.dollars()
        == added_cost(preview.day, rise.supposed.day, :you, rate)
          - added_cost(market.day, rise.now.day, :you, rate)
  }

  // No job that has a quote gets dearer without being listed.
  claim every job in market.unsold() {
    if quote(market.day, :you, rate, job) is some(now)
        and quote(preview.day, :you, rate, job) is some(supposed)
        and supposed.cost() > now.cost() {
      any rise in result { rise.job == job }
    }
  }

  claim every i in 1..result.size { comes_before(result[i - 1], result[i], market.unsold()[0]) }

  var found = List<Rise>()
  for at, job in market.unsold() {
    invariant every rise in found {
      market.sales.size < rise.job.number <= market.sales.size + at
    }

    invariant every i in 0..found.size {
      every j in 0..i { found[j].job.number < found[i].job.number }
    }

    invariant every earlier in market.unsold()[..at] {
      if quote(market.day, :you, rate, earlier) is some(now)
          and quote(preview.day, :you, rate, earlier) is some(supposed)
          and supposed.cost() > now.cost() {
        any rise in found { rise.job == earlier }
      }
    }

    now = quote(market.day, :you, rate, job) else continue
    fit = quote(preview.day, :you, rate, job)

    // So the panic below is never reached.
    prove fit is not none by { still_fits(market, preview.day, preview.job, rate, job) }
    supposed = fit else panic("a job that has a quote still fits")
    if supposed.cost() > now.cost() { found.push(Rise { job, now, supposed }) }
  }

  found.sorted_by(rise => (rise.job != market.unsold()[0], -rise.dollars()))
}

spec fn comes_before(rise: Rise, other: Rise, up: Job) -> Bool {
  other.job != up
    and (rise.job == up
      or rise.dollars() > other.dollars()
      or (rise.dollars() == other.dollars() and rise.job.number < other.job.number))
}
