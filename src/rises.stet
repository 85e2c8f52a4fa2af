// Finds the unsold jobs that a handover would make dearer for you.
import ./costs { Rate }
import ./market { Market }
import ./offers { Offer }
import ./quotes { Quote, quote }
import ./town { Job }

// A job's quote as things stand, and its cheapest fit in an offer's supposed day.
pub data Rise { job: Job, now: Quote, supposed: Quote }

pub fn Rise.dollars(self) -> Int { @supposed.cost() - @now.cost() }

// Lists the job that's up for bids first, and then the others by the largest rise.
pub fn rises(market: Market, offer: Offer, rate: Rate) -> List<Rise> {
  var found = List<Rise>()
  for job in market.unsold() {
    now = quote(market.day, :you, rate, job) else continue
    supposed = quote(offer.day, :you, rate, job) else panic("a job that has a quote still fits")
    if supposed.cost() > now.cost() { found.push(Rise { job, now, supposed }) }
  }

  found.sorted_by(rise => (rise.job != market.unsold()[0], -rise.dollars()))
}
