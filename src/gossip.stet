// Guesses each firm's costs from what's public: its route, and its bids once they're opened.
import ./auction { Bids }
import ./costs { Rate, highest_rate, lowest_rate }
import ./firms { ByFirm, Firm }
import ./market { Market }
import ./offers { OfferPreview }

const usual_margin = 12         // A losing bid is taken to be about this far above its firm's cost.
const fewest_telling_miles = 4  // A bid for a shorter detour is mostly margin.
const middle_rate = (lowest_rate + highest_rate) / 2

// The rates that each firm's bids have suggested so far.
pub type Gossip { readings: ByFirm<List<Rate>> }
  claim every firm: Firm { not @readings.of(firm).is_empty() }

pub fn Gossip.new() -> Gossip {
  Gossip { readings: ByFirm { you: [middle_rate], ox: [middle_rate], swift: [middle_rate] } }
}

// Returns the average of the readings, to the nearest dollar.
pub fn Gossip.rate(self, firm: Firm) -> Rate {
  readings = @readings.of(firm)
  (readings.sum() + readings.size / 2) / readings.size
}

// Guesses what the next job would cost the firm.
pub fn Gossip.cost(self, market: Market, firm: Firm) -> Int {
  market.next_quote(firm, @rate(firm)).cost()
}

// Guesses what it would cost a rival to take over the job. Returns none if it can't fit it.
pub fn Gossip.handover_cost(self, preview: OfferPreview, firm: Firm) -> Int? {
  preview.quote(firm, @rate(firm)).map(found => found.cost())
}

// Learns from the losing bids for the market's next job. A winning bid says little, since a firm
// that's well placed asks for as much as it dares.
pub fn Gossip.after_hearing(self, market: Market, bids: Bids, winner: Firm) -> Gossip {
  // A pass or a win gives nothing away.
  claim every firm: Firm {
    if firm == winner or bids.of(firm) is none { result.readings.of(firm) == @readings.of(firm) }
  }

  claim every firm: Firm {
    if firm == winner or bids.of(firm) is none { result.rate(firm) == @rate(firm) }
  }

  var readings = copy @readings
  for firm in winner.rivals() {
    bid = bids.of(firm) else continue
    guess = market.next_quote(firm, @rate(firm))
    if guess.extra_miles < fewest_telling_miles { continue }
    for_miles = bid - usual_margin - guess.own_fines - guess.rivals_fines

    // Everyone knows the range of the rates, so a wild bid only suggests one end of it.
    readings.of(firm).push((for_miles / guess.extra_miles).clamp(lowest_rate, highest_rate))
  }

  Gossip { readings }
}
