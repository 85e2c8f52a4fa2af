// One game: the public market, and the secrets that are kept until the day is over.
import random { Rng }
import ./auction { Bid, Bids }
import ./costs { Rate, highest_rate, lowest_rate }
import ./firms { ByFirm, Firm }
import ./gossip { Gossip }
import ./leases
import ./market { Market, Sale }
import ./quotes { Quote }
import ./rivals { Margin, Rival, fattest_margin, thinnest_margin }

pub type Game {
  pub readonly market: Market,
  pub readonly gossip: Gossip,
  pub readonly rates: ByFirm<Rate>,
  // What each job that's been sold would have cost each firm.
  pub readonly true_costs: List<ByFirm<Int>>,
  // For each job, the margin that each rival wants.
  margins: List<[Margin; 2]>,
}

pub fn Game.new(seed: u32) -> Game {
  var rng = random.new(seed)
  town = leases.draw_town(edit rng)
  rates = ByFirm { you: draw_rate(edit rng), ox: draw_rate(edit rng), swift: draw_rate(edit rng) }
  margins = town.jobs.map(_ => [draw_margin(edit rng), draw_margin(edit rng)])
  Game { market: Market.new(town), gossip: Gossip.new(), rates, true_costs: [], margins }
}

fn draw_rate(edit rng: Rng) -> Rate { rng.between(lowest_rate, highest_rate) }

fn draw_margin(edit rng: Rng) -> Margin { rng.between(thinnest_margin, fattest_margin) }

pub fn Game.is_over(self) -> Bool { @market.unsold().is_empty() }

pub fn Game.next_quote(self, firm: Firm) -> Quote { @market.next_quote(firm, @rates.of(firm)) }

pub fn Game.profit(self, firm: Firm) -> Int { @market.profit(firm, @rates.of(firm)) }

// Returns the firms with the highest profit.
pub fn Game.leaders(self) -> List<Firm> {
  Firm.all.filter(firm => firm.rivals().all(rival => @profit(firm) >= @profit(rival)))
}

fn Game.sealed_bid(self, rival: Rival) -> Bid {
  margin = @margins[@market.sales.size][Int(rival)]
  rival.bid(@market, @gossip, @rates.of(rival.firm), margin)
}

// A rival's bid is the same whatever the other firms' secret rates are.
pub proof fn rates_are_secret(a: Game, b: Game, rival: Rival) {
  require identical(a, Game { ..b, rates: a.rates, true_costs: a.true_costs })
  require a.rates.of(rival.firm) == b.rates.of(rival.firm)
  claim a.sealed_bid(rival) == b.sealed_bid(rival)
}

// Opens the three bids for the next job, and sells it. To pass, bid none.
pub fn Game.bid(edit self, yours: Bid?) -> Sale {
  require not @is_over()

  // The rivals' bids were settled before yours was known.
  claim result.bids
    == Bids { you: yours, ox: (old self).sealed_bid(:ox), swift: (old self).sealed_bid(:swift) }

  bids = Bids { you: yours, ox: @sealed_bid(:ox), swift: @sealed_bid(:swift) }
  @true_costs.push(ByFirm {
    you: @next_quote(:you).cost(),
    ox: @next_quote(:ox).cost(),
    swift: @next_quote(:swift).cost(),
  })

  before = @market
  sale = @market.sell(bids, @rates)
  @gossip.hear(before, bids, sale.winner)
  sale
}
