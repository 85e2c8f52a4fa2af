// What every firm can see: the jobs sold so far, and the routes. No firm's rate is kept here.
//
// Each job has one sale. You may put a job that you've won up for bids again, which is an offer.
// If a rival wins that, it's a handover, and the rival is the job's taker.
import ./auction { Bid, Bids, lowest_bid }
import ./costs { Rate, fines, miles, same_route_same_miles }
import ./day {
  Day, Stop, Work, gets_emptied, gets_loaded, leaves_out, other_stops, rooms_after, rooms_on,
}
import ./firms { ByFirm, Firm }
import ./offers { OfferPreview }
import ./quotes { Quote, added_cost, adds_job, all_fines, quote, takes_on }
import ./town { Job, JobNumber, Place, Town }

part proofs/market

// The opened bids for a job, at its sale or in an offer.
pub data Sale { job: Job, bids: Bids, winner: Firm, price: Bid }

// Why you can't offer a job.
pub type Refusal = not_yours | offered_already

pub type Market {
  pub readonly day: Day,
  pub readonly sales: List<Sale>,
  // How each of your offers ended, in the order made. If you're the winner, you kept the job.
  pub readonly offers: List<Sale>,
  // What each firm is owed for being held up, less what it owes for holding up the others.
  pub readonly holdups: ByFirm<Int>,
}
  // The day that will be run is a real one.
  claim @day.supposed is none
  // Whatever one firm is paid for a holdup, another pays.
  claim @holdups.you + @holdups.ox + @holdups.swift == 0
  // The jobs are sold once each, in the order in which they're listed.
  claim @sales.size <= @day.town.jobs.size
    and every at, sale in @sales { sale.job == @day.town.jobs[at] }
  // You offer only the jobs that you've won, and each at most once.
  claim every at, offer in @offers {
    has_won(@sales, :you, offer.job) and not is_offered(@offers[..at], offer.job)
  }
  // A household whose job is sold is loaded once and then unloaded once, by the firm that won it
  // last. No other wagon touches it, and no wagon has any other stop.
  claim every firm: Firm, job: Job {
    work_on(@day.route(firm), job)
      == if has_job(@sales, @offers, firm, job) { [:load, :unload] } else { [] }
  }
  // Every wagon comes home empty.
  claim every firm: Firm { rooms_after(@day.trips.of(firm)) == 0 }

spec fn work_on(route: [Stop], job: Job) -> [Work] {
  route.filter(stop => stop.job == job).map(stop => stop.work)
}

spec fn has_won(sales: [Sale], firm: Firm, job: Job) -> Bool {
  any sale in sales { sale.job == job and sale.winner == firm }
}

spec fn is_offered(offers: [Sale], job: Job) -> Bool {
  any offer in offers { offer.job == job }
}

spec fn has_job(sales: [Sale], offers: [Sale], firm: Firm, job: Job) -> Bool {
  if is_offered(offers, job) { has_won(offers, firm, job) } else { has_won(sales, firm, job) }
}

pub fn Market.new(town: Town) -> Market {
  // Nobody has a head start.
  claim every firm: Firm, rate: Rate { result.profit(firm, rate) == 0 }

  Market { day: Day.new(town), sales: [], offers: [], holdups: ByFirm { you: 0, ox: 0, swift: 0 } }
}

pub fn Market.job(self, number: JobNumber) -> Job { @day.town.jobs[number - 1] }

// Returns the jobs that are still to be sold, beginning with the one that's up for bids.
pub fn Market.unsold(self) -> [Job] { @day.town.jobs[@sales.size..] }

pub fn Market.sale_of(self, job: Job) -> Sale? { @sales.first_where(sale => sale.job == job) }

pub fn Market.offer_of(self, job: Job) -> Sale? { @offers.first_where(offer => offer.job == job) }

// Returns the job's offer if a rival won it.
pub fn Market.handover_of(self, job: Job) -> Sale? {
  @offers.first_where(offer => offer.job == job and offer.winner != :you)
}

// Returns the firm that has the job now, or none if it's unsold.
pub fn Market.mover(self, job: Job) -> Firm? {
  claim every firm: Firm { (result == firm) == has_job(@sales, @offers, firm, job) }

  (@offer_of(job) else @sale_of(job))?.winner
}

// A job that's been handed over counts as its taker's.
pub fn Market.jobs_held(self) -> ByFirm<Int> {
  claim every firm: Firm {
    result.of(firm) == @sales.count(sale => @mover(sale.job) == firm)
  }

  ByFirm {
    you: @sales.count(sale => @mover(sale.job) == :you),
    ox: @sales.count(sale => @mover(sale.job) == :ox),
    swift: @sales.count(sale => @mover(sale.job) == :swift),
  }
}

pub fn Market.fees(self, firm: Firm) -> Int {
  @sales.sum(sale => if sale.winner == firm { sale.price } else { 0 })
}

// Returns what a rival is paid for taking over your jobs. For you, it's minus what they're paid.
// The books call this "Farmed out".
pub fn Market.handover_payments(self, firm: Firm) -> Int {
  @offers.sum(sale => {
    (if sale.winner == firm { sale.price } else { 0 }) - (if firm == :you { sale.price } else { 0 })
  })
}

// Returns what the firm makes if the day is run as it's now planned.
pub fn Market.profit(self, firm: Firm, rate: Rate) -> Int {
  @fees(firm)
    + @handover_payments(firm)
    + @holdups.of(firm)
    - miles(@day, firm) * rate
    - fines(@day, firm)
}

// Quotes the job that's up for bids.
pub fn Market.next_quote(self, firm: Firm, rate: Rate) -> Quote {
  // It's the cheapest fit at this rate.
  claim quote(@day, firm, rate, @unsold()[0]) == result
  claim result.cost() == added_cost(@day, result.day, firm, rate)
  claim takes_on(@day, result.day, firm, @unsold()[0])

  found = quote(@day, firm, rate, @unsold()[0])

  // So the panic below is never reached.
  prove found is not none by { next_job_fits(self, firm, rate) }
  found else panic("the next job fits at the end of any route")
}

// Gives the next job to the lowest bidder, which takes the route that it was quoted.
pub fn Market.sell(edit self, bids: Bids, rates: ByFirm<Rate>) -> Sale {
  require not @unsold().is_empty()
  claim (result.winner, result.price) == lowest_bid(bids, (old self).jobs_held())
  claim result.bids == bids and result.job == (old self).unsold()[0]
  claim @sales == old @sales + [result] and @offers == old @offers
  claim @day == (old self).next_quote(result.winner, rates.of(result.winner)).day
  claim takes_on(old @day, @day, result.winner, result.job)

  // The winner gains its bid less its quote.
  claim @profit(result.winner, rates.of(result.winner))
      - (old self).profit(result.winner, rates.of(result.winner))
    == result.price - (old self).next_quote(result.winner, rates.of(result.winner)).cost()

  // Nobody else gains or loses a dollar.
  claim result.winner == :you or @profit(:you, rates.you) == (old self).profit(:you, rates.you)
  claim result.winner == :ox or @profit(:ox, rates.ox) == (old self).profit(:ox, rates.ox)
  claim result.winner == :swift
    or @profit(:swift, rates.swift) == (old self).profit(:swift, rates.swift)

  (winner, price) = lowest_bid(bids, @jobs_held())
  sale = Sale { job: @unsold()[0], bids, winner, price }
  planned = @next_quote(winner, rates.of(winner)).day
  holdups = settle_holdups(@holdups, @day, planned, winner)

  proof only_one_wagon_changes(@day, planned, winner, sale.job)
  proof moves_one_more(self, planned, sale)
  proof still_ends_empty(@day, planned, winner, sale.job)
  self = Market { day: planned, sales: @sales + [sale], offers: @offers, holdups }
  proof pays_the_winner(old self, self, sale)
  sale
}

// Returns none if you may offer the job.
pub fn Market.refusal(self, job: Job) -> Refusal? {
  claim (result is none) == (has_won(@sales, :you, job) and not is_offered(@offers, job))

  if @mover(job) != :you { return :not_yours }
  if @offer_of(job) is not none { :offered_already } else { none }
}

// Gives a job that you offer to the lowest bidder. If that's a rival, you hand the job over by way
// of the supposed day, and pay the rival its bid.
pub fn Market.offer(edit self, job: Job, bids: Bids, rates: ByFirm<Rate>) -> Sale {
  require @refusal(job) is none
  spec promised = OfferPreview.new(old @day, job)
  claim (result.winner, result.price) == lowest_bid(bids, (old self).jobs_held())
  claim result.bids == bids and result.job == job
  claim @sales == old @sales and @offers == old @offers + [result]
  claim @day == day_due(old @day, promised, result, rates)

  // Each firm has its own claim, since the prover won't suppose inside an `every` that a profit
  // doesn't overflow.
  claim gain(old self, self, :you, rates) == gain_due(:you, promised, result, rates)
  claim gain(old self, self, :ox, rates) == gain_due(:ox, promised, result, rates)
  claim gain(old self, self, :swift, rates) == gain_due(:swift, promised, result, rates)

  (winner, price) = lowest_bid(bids, @jobs_held())
  sale = Sale { job, bids, winner, price }
  if winner == :you {
    @offers.push(sale)
    return sale
  }

  preview = OfferPreview.new(@day, job)
  taken = preview.quote(winner, rates.of(winner)) else panic("a rival that can't fit a job passes")

  // You're credited with the fines that fall as the job leaves your wagon, and the taker answers
  // for all that changes from there.
  credited = settle_holdups(@holdups, @day, preview.day, :you)
  holdups = settle_holdups(credited, preview.day, taken.day, winner)

  // The claim that says what the taker's quote comes to only applies if the calls in it return. The
  // code here doesn't make these two, so the prover has to be shown that they can't overflow.
  prove miles(preview.day, winner) returns _
  prove fines(taken.day, :you) returns _

  proof handover_moves_everyone(self, preview.day, taken.day, sale)
  self = Market { day: taken.day, sales: @sales, offers: @offers + [sale], holdups }
  proof handover_pays_as_quoted(old self, self, preview.day, sale, rates)
  sale
}

// Returns the day that should follow an offer. If you keep the job, no route changes. Otherwise the
// taker takes the route that it was quoted.
pub spec fn day_due(before: Day, preview: OfferPreview, sale: Sale, rates: ByFirm<Rate>) -> Day? {
  if sale.winner == :you { before } else { preview.quote(sale.winner, rates.of(sale.winner))?.day }
}

// Returns what the firm should gain by an offer. In a handover, you gain your saving less the
// winning bid, and the taker gains that bid less its quote. Nobody else gains or loses a dollar.
pub spec fn gain_due(firm: Firm, preview: OfferPreview, sale: Sale, rates: ByFirm<Rate>) -> Int? {
  if sale.winner == :you { return 0 }
  if firm == :you { return preview.saving(rates.you) - sale.price }
  if firm != sale.winner { return 0 }
  found = try preview.quote(sale.winner, rates.of(sale.winner))
  sale.price - found.cost()
}

// Returns the change in a firm's profit.
pub spec fn gain(before: Market, after: Market, firm: Firm, rates: ByFirm<Rate>) -> Int {
  after.profit(firm, rates.of(firm)) - before.profit(firm, rates.of(firm))
}

// The winner pays each rival the fines that its new route adds to that rival's, and is credited
// with any that it takes off.
fn settle_holdups(take holdups: ByFirm<Int>, before: Day, after: Day, winner: Firm) -> ByFirm<Int> {
  claim result.you + result.ox + result.swift
    == (old holdups).you + (old holdups).ox + (old holdups).swift
  claim every firm: Firm {
    borne = if firm == winner { all_fines(after) - all_fines(before) } else { 0 }
    result.of(firm) - fines(after, firm) == (old holdups).of(firm) - fines(before, firm) - borne
  }

  for rival in winner.rivals() {
    owed = fines(after, rival) - fines(before, rival)
    holdups.of(rival) += owed
    holdups.of(winner) -= owed
  }

  holdups
}
