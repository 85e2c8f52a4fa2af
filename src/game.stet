// One game: the public market, and the secrets that are kept until the day is over.
import random { Rng }
import ./auction { Bid, Bids, lowest_bid }
import ./costs { Rate, highest_rate, lowest_rate }
import ./firms { ByFirm, Firm }
import ./gossip { Gossip }
import ./leases
import ./market { Market, Sale, day_due, gain, gain_due }
import ./offers { OfferPreview }
import ./quotes { Quote, added_cost }
import ./rivals { Margin, Rival, fattest_margin, thinnest_margin }
import ./town { Job }

// A job that a rival took over, with what that really saved you, and cost the rival.
pub data Handover { sale: Sale, saved: Int, cost: Int }

pub type Game {
  // The rivals' rates and margins are drawn from the seed, so it's as secret as they are.
  pub readonly seed: u64,
  pub readonly market: Market,
  pub readonly gossip: Gossip,
  pub readonly rates: ByFirm<Rate>,
  // What each job that's been sold would have cost each firm.
  pub readonly true_costs: List<ByFirm<Int>>,
  pub readonly handovers: List<Handover>,
  // For each job, the margin that Ox wants, and then Swift's.
  margins: List<[Margin; 2]>,
}
  claim @true_costs.size == @market.sales.size and @margins.size == @market.day.town.jobs.size

pub fn Game.new(seed: u64) -> Game {
  var rng = random.new(seed)
  town = leases.draw_town(edit rng)
  rates = ByFirm { you: draw_rate(edit rng), ox: draw_rate(edit rng), swift: draw_rate(edit rng) }
  margins = town.jobs.map(_ => [draw_margin(edit rng), draw_margin(edit rng)])
  market = Market.new(town)
  Game { seed, market, gossip: Gossip.new(), rates, true_costs: [], handovers: [], margins }
}

fn draw_rate(edit rng: Rng) -> Rate { rng.between(lowest_rate, highest_rate) }

fn draw_margin(edit rng: Rng) -> Margin { rng.between(thinnest_margin, fattest_margin) }

pub fn Game.is_over(self) -> Bool {
  // The bidding goes on until every household has a mover.
  claim result == every job in @market.day.town.jobs {
    any sale in @market.sales { sale.job == job }
  }

  @market.unsold().is_empty()
}

pub fn Game.next_quote(self, firm: Firm) -> Quote {
  claim result.cost() == added_cost(@market.day, result.day, firm, @rates.of(firm))

  @market.next_quote(firm, @rates.of(firm))
}

pub fn Game.preview_offer(self, job: Job) -> OfferPreview { OfferPreview.new(@market.day, job) }

pub fn Game.profit(self, firm: Firm) -> Int { @market.profit(firm, @rates.of(firm)) }

// Returns the firms with the highest profit.
pub fn Game.leaders(self) -> List<Firm> {
  claim every firm: Firm {
    result.has(firm) == (@profit(firm) == max(@profit(:you), max(@profit(:ox), @profit(:swift))))
  }

  Firm.all.filter(firm => firm.rivals().all(rival => @profit(firm) >= @profit(rival)))
}

fn Game.margin(self, rival: Rival, job: Job) -> Margin { @margins[job.number - 1][Int(rival)] }

fn Game.sealed_bid(self, rival: Rival) -> Bid {
  // Ox never works at a loss.
  claim if rival == :ox { result > @next_quote(:ox).cost() }

  rival.bid(@market, @gossip, @rates.of(rival.firm), @margin(rival, @market.unsold()[0]))
}

fn Game.sealed_handover_bid(self, rival: Rival, job: Job) -> Bid? {
  rival.handover_bid(@preview_offer(job), @gossip, @rates.of(rival.firm), @margin(rival, job))
}

// Whether two games agree in all that's public, and in this firm's rate. They may differ in the
// seed, in the other firms' rates, in the true costs and savings, and in the rivals' margins.
pub spec fn look_alike(a: Game, b: Game, firm: Firm) -> Bool {
  identical(a.market, b.market)
    and identical(a.gossip, b.gossip)
    and a.rates.of(firm) == b.rates.of(firm)
}

// A rival's bid is the same whatever the other firms' secrets are. This names each rival's own
// secrets itself, since a slip in `Rival.firm` or `Game.margin` could hand it someone else's.
pub proof fn rates_are_secret(a: Game, b: Game) {
  require not a.is_over()
  claim if look_alike(a, b, :ox) and same_margin(a, b, a.market.sales.size, 0) {
    a.sealed_bid(:ox) == b.sealed_bid(:ox)
  }

  claim if look_alike(a, b, :swift) and same_margin(a, b, a.market.sales.size, 1) {
    a.sealed_bid(:swift) == b.sealed_bid(:swift)
  }
}

// So is its bid in an offer, where the only margin that matters is the one for the offered job.
pub proof fn offers_are_sealed(a: Game, b: Game, job: Job) {
  require job.number <= a.market.sales.size
  claim if look_alike(a, b, :ox) and same_margin(a, b, job.number - 1, 0) {
    a.sealed_handover_bid(:ox, job) == b.sealed_handover_bid(:ox, job)
  }

  claim if look_alike(a, b, :swift) and same_margin(a, b, job.number - 1, 1) {
    a.sealed_handover_bid(:swift, job) == b.sealed_handover_bid(:swift, job)
  }
}

// Whether the games have the same margin for the job at this position, at this place in its pair.
spec fn same_margin(a: Game, b: Game, job_at: Int, at: Int) -> Bool {
  a.margins[job_at][at] == b.margins[job_at][at]
}

// Opens the three bids for the next job, and sells it. To pass, bid none.
pub fn Game.bid(edit self, yours: Bid?) -> Sale {
  require not @is_over()

  // The rivals' bids were settled before yours was known.
  claim result.bids
    == Bids { you: yours, ox: (old self).sealed_bid(:ox), swift: (old self).sealed_bid(:swift) }

  // The next job goes to the lowest of those bids, and the winner takes the route that it was
  // quoted.
  claim (result.winner, result.price) == lowest_bid(result.bids, (old self).market.jobs_held())
  claim result.job == (old self).market.unsold()[0]
  claim @market.sales == (old self).market.sales + [result]
  claim @market.day == (old self).next_quote(result.winner).day
  claim @market.offers == (old self).market.offers and @handovers == old @handovers
  claim @rates == old @rates

  // The winner gains its bid less its quote, and nobody else gains or loses a dollar.
  claim @profit(result.winner) - (old self).profit(result.winner)
    == result.price - (old self).next_quote(result.winner).cost()
  claim result.winner == :you or @profit(:you) == (old self).profit(:you)
  claim result.winner == :ox or @profit(:ox) == (old self).profit(:ox)
  claim result.winner == :swift or @profit(:swift) == (old self).profit(:swift)

  // The gossip hears the opened bids, and learns from nothing else but the public market.
  claim @gossip == (old @gossip).after_hearing(old @market, result.bids, result.winner)

  // Each firm's own quote is kept for the end of the day.
  claim @true_costs.last() is some(kept)
    and @true_costs == old @true_costs + [kept]
    and every firm: Firm { kept.of(firm) == (old self).next_quote(firm).cost() }

  bids = Bids { you: yours, ox: @sealed_bid(:ox), swift: @sealed_bid(:swift) }
  @true_costs.push(ByFirm {
    you: @next_quote(:you).cost(),
    ox: @next_quote(:ox).cost(),
    swift: @next_quote(:swift).cost(),
  })

  before = @market
  sale = @market.sell(bids, @rates)
  @gossip = @gossip.after_hearing(before, bids, sale.winner)
  sale
}

// Opens the three bids for a job that you offer. Yours is the most that you'll pay.
pub fn Game.offer(edit self, job: Job, yours: Bid) -> Sale {
  require @market.refusal(job) is none
  spec promised = (old self).preview_offer(job)

  // The rivals' bids were settled before yours was known.
  claim result.bids == Bids {
    you: yours,
    ox: (old self).sealed_handover_bid(:ox, job),
    swift: (old self).sealed_handover_bid(:swift, job),
  }

  // The lowest of those bids wins, with the job still counted as yours.
  claim (result.winner, result.price) == lowest_bid(result.bids, (old self).market.jobs_held())
  claim result.job == job and @market.offers == (old self).market.offers + [result]

  // The routes and the profits change just as the preview said.
  claim @market.day == day_due(old @market.day, promised, result, @rates)
  claim gain(old @market, @market, :you, @rates) == gain_due(:you, promised, result, @rates)
  claim gain(old @market, @market, :ox, @rates) == gain_due(:ox, promised, result, @rates)
  claim gain(old @market, @market, :swift, @rates) == gain_due(:swift, promised, result, @rates)

  // Nothing else is sold, and the gossip learns nothing.
  claim @market.sales == (old self).market.sales and @true_costs == old @true_costs
  claim identical(@gossip, old @gossip) and @rates == old @rates

  // A handover's saving and its taker's quote are kept for the end of the day.
  claim if result.winner == :you { @handovers == old @handovers }
  claim if result.winner != :you {
    promised.quote(result.winner, @rates.of(result.winner)) is some(found)
      and @handovers
        == old @handovers
          + [Handover { sale: result, saved: promised.saving(@rates.you), cost: found.cost() }]
  }

  // No rival is ever the worse for an offer, and nor are you if you bid no more than your saving.
  claim gain(old @market, @market, :ox, @rates) >= 0
  claim gain(old @market, @market, :swift, @rates) >= 0
  claim gain(old @market, @market, :you, @rates) >= min(promised.saving(@rates.you) - yours, 0)

  preview = @preview_offer(job)
  bids = Bids {
    you: yours,
    ox: @sealed_handover_bid(:ox, job),
    swift: @sealed_handover_bid(:swift, job),
  }

  sale = @market.offer(job, bids, @rates)
  if sale.winner != :you {
    taken = preview.quote(sale.winner, @rates.of(sale.winner)) else panic("the taker fits the job")
    @handovers.push(Handover { sale, saved: preview.saving(@rates.you), cost: taken.cost() })
  }

  sale
}
