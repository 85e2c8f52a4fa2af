// What every firm can see: the jobs sold so far, and the routes. No firm's rate is kept here.
import ./auction { Bid, Bids, lowest_bid }
import ./costs { Rate, fines, miles, same_route_same_miles }
import ./day { Day, Stop, Work, gets_emptied, gets_loaded, rooms_after }
import ./firms { ByFirm, Firm }
import ./quotes { Quote, added_cost, adds_job, all_fines, quote, takes_on }
import ./town { Job, Town }

part proofs/market

pub data Sale { job: Job, bids: Bids, winner: Firm, price: Bid }

pub type Market {
  pub readonly day: Day,
  pub readonly sales: List<Sale>,
  // What each firm is owed for being held up, less what it owes for holding up the others.
  pub readonly holdups: ByFirm<Int>,
}
  // The day that will be run supposes nothing, so every home is really emptied in time.
  claim @day.supposed is none
  // Whatever one firm is paid for a holdup, another pays.
  claim @holdups.you + @holdups.ox + @holdups.swift == 0
  // The jobs are sold once each, in the order in which they're listed.
  claim @sales.size <= @day.town.jobs.size
    and every at, sale in @sales { sale.job == @day.town.jobs[at] }
  // A household whose job is sold is loaded once and then unloaded once, by the firm that won it.
  // No other wagon touches it, and no wagon has any other stop.
  claim every firm: Firm, job: Job {
    work_on(@day.route(firm), job) == if has_won(@sales, firm, job) { [:load, :unload] } else { [] }
  }
  // Every wagon comes home empty.
  claim every firm: Firm { rooms_after(@day.trips.of(firm)) == 0 }

spec fn work_on(route: [Stop], job: Job) -> [Work] {
  route.filter(stop => stop.job == job).map(stop => stop.work)
}

spec fn has_won(sales: [Sale], firm: Firm, job: Job) -> Bool {
  any sale in sales { sale.job == job and sale.winner == firm }
}

pub fn Market.new(town: Town) -> Market {
  // Nobody has a head start.
  claim every firm: Firm, rate: Rate { result.profit(firm, rate) == 0 }

  Market { day: Day.new(town), sales: [], holdups: ByFirm { you: 0, ox: 0, swift: 0 } }
}

// Returns the jobs that are still to be sold, beginning with the one that's up for bids.
pub fn Market.unsold(self) -> [Job] { @day.town.jobs[@sales.size..] }

pub fn Market.sale_of(self, job: Job) -> Sale? { @sales.first_where(sale => sale.job == job) }

pub fn Market.jobs_won(self) -> ByFirm<Int> {
  claim every firm: Firm { result.of(firm) == @sales.count(sale => sale.winner == firm) }

  ByFirm {
    you: @sales.count(sale => sale.winner == :you),
    ox: @sales.count(sale => sale.winner == :ox),
    swift: @sales.count(sale => sale.winner == :swift),
  }
}

pub fn Market.fees(self, firm: Firm) -> Int {
  @sales.sum(sale => if sale.winner == firm { sale.price } else { 0 })
}

// Returns what the firm makes if the day is run as it's now planned.
pub fn Market.profit(self, firm: Firm, rate: Rate) -> Int {
  @fees(firm) + @holdups.of(firm) - miles(@day, firm) * rate - fines(@day, firm)
}

// Quotes the job that's up for bids.
pub fn Market.next_quote(self, firm: Firm, rate: Rate) -> Quote {
  // It's the cheapest fit at this rate.
  claim quote(@day, firm, rate, @unsold()[0]) == result
  claim result.cost() == added_cost(@day, result.day, firm, rate)
  claim takes_on(@day, result.day, firm, @unsold()[0])

  found = quote(@day, firm, rate, @unsold()[0])

  // So the panic below is never reached.
  prove found is not none by { next_job_fits(self, firm, rate) }
  found else panic("the next job fits at the end of any route")
}

// Whoever has won the jobs so far, every firm has a route for the one that's up for bids. Its wagon
// is empty at the end of its route, and whoever has to vacate the home was sold earlier.
pub proof fn next_job_fits(market: Market, firm: Firm, rate: Rate) {
  require not market.unsold().is_empty()
  claim quote(market.day, firm, rate, market.unsold()[0]) is not none

  next_home_gets_emptied(market)
}

// Gives the next job to the lowest bidder, which takes the route that it was quoted.
pub fn Market.sell(edit self, bids: Bids, rates: ByFirm<Rate>) -> Sale {
  require not @unsold().is_empty()
  claim (result.winner, result.price) == lowest_bid(bids, (old self).jobs_won())
  claim result.bids == bids and result.job == (old self).unsold()[0]
  claim @sales == old @sales + [result]
  claim @day == (old self).next_quote(result.winner, rates.of(result.winner)).day
  claim takes_on(old @day, @day, result.winner, result.job)

  // The winner gains its bid less its quote.
  claim @profit(result.winner, rates.of(result.winner))
      - (old self).profit(result.winner, rates.of(result.winner))
    == result.price - (old self).next_quote(result.winner, rates.of(result.winner)).cost()

  // Nobody else gains or loses a dollar.
  claim result.winner == :you or @profit(:you, rates.you) == (old self).profit(:you, rates.you)
  claim result.winner == :ox or @profit(:ox, rates.ox) == (old self).profit(:ox, rates.ox)
  claim result.winner == :swift
    or @profit(:swift, rates.swift) == (old self).profit(:swift, rates.swift)

  (winner, price) = lowest_bid(bids, @jobs_won())
  sale = Sale { job: @unsold()[0], bids, winner, price }
  planned = @next_quote(winner, rates.of(winner)).day
  holdups = settle_holdups(@holdups, @day, planned, winner)
  prove every other: Firm {
    if other != winner { miles(planned, other) == miles(@day, other) }
  } by {
    if other != winner { same_route_same_miles(planned, @day, other) }
  }

  proof moves_one_more(self, planned, sale)
  proof still_ends_empty(@day, planned, winner, sale.job)
  self = Market { day: planned, sales: @sales + [sale], holdups }
  prove every firm: Firm {
    @fees(firm) == (old self).fees(firm) + if firm == winner { price } else { 0 }
  }

  sale
}

// The winner pays each rival the fines that its new route adds to that rival's.
fn settle_holdups(take holdups: ByFirm<Int>, before: Day, after: Day, winner: Firm) -> ByFirm<Int> {
  claim result.you + result.ox + result.swift
    == (old holdups).you + (old holdups).ox + (old holdups).swift
  claim every firm: Firm {
    borne = if firm == winner { all_fines(after) - all_fines(before) } else { 0 }
    result.of(firm) - fines(after, firm) == (old holdups).of(firm) - fines(before, firm) - borne
  }

  for rival in winner.rivals() {
    owed = fines(after, rival) - fines(before, rival)
    holdups.of(rival) += owed
    holdups.of(winner) -= owed
  }

  holdups
}
