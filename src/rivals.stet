// How the computer firms bid. They're given only what's public, and their own rate.
import ./auction { Bid }
import ./cost_changes { falls }
import ./costs { Rate }
import ./firms { Firm }
import ./gossip { Gossip }
import ./market { Market }
import ./offers { OfferPreview }

// A gambler takes this percentage of the largest fall in a later job's cost off its price.
pub table Rival | firm: Firm | gamble_percent: Size {
  ox            | :ox        | 0
  swift         | :swift     | 30
}

// The least that a rival wants to make on a job. It changes from job to job, so it can't be read.
pub const thinnest_margin = 5
pub const fattest_margin = 20
pub type Margin = Int where thinnest_margin <= it <= fattest_margin

// Asks for the job's cost and a margin, or for more if the others' costs are guessed to be higher.
pub fn Rival.bid(self, market: Market, gossip: Gossip, rate: Rate, margin: Margin) -> Bid {
  // A rival that doesn't gamble never works at a loss.
  claim if @gamble_percent == 0 { result > market.next_quote(@firm, rate).cost() }

  best_fall = falls(market, @firm, rate).first().map(change => change.fall()) else 0
  cost = market.next_quote(@firm, rate).cost() - best_fall * @gamble_percent / 100
  [first, second] = @firm.rivals()
  to_beat = min(gossip.cost(market, first), gossip.cost(market, second))

  // It leaves a quarter of its lead unclaimed, in case the guess is too high.
  lead = max(to_beat - cost, 0)
  max(cost + margin + lead * 3 / 4, 0)
}

// Bids for a job that you offer, or returns none to pass. Nobody gambles on an offer.
pub fn Rival.handover_bid(
  self,
  preview: OfferPreview,
  gossip: Gossip,
  rate: Rate,
  margin: Margin,
) -> Bid? {
  // It passes only if it can't fit the job, and never takes one over at a loss.
  claim match preview.quote(@firm, rate) {
    some(found) => result is some(bid) and bid >= found.cost() + margin
    none => result is none
  }

  cost = (try preview.quote(@firm, rate)).cost()
  saving = preview.saving(gossip.rate(:you))
  other: Firm = if self == :ox { :swift } else { :ox }
  to_beat = min(saving, gossip.handover_cost(preview, other) else saving)
  lead = max(to_beat - cost, 0)
  max(cost + margin + lead / 2, 0)
}
