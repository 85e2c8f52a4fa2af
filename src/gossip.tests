import ./auction { Bid }
import ./town { Town }
import ./testing/towns { move }

// The job is a round trip of 14 miles for you.
fn your_rate_after(bids: [Bid?], winner: Firm = :ox) -> Rate {
  market = Market.new(Town { jobs: [move(1, "F3", "I2")] })
  var gossip = Gossip.new()
  for you in bids {
    gossip = gossip.after_hearing(market, Bids { you, ox: 100, swift: 100 }, winner)
  }

  expect gossip.cost(market, :you) == 14 * gossip.rate(:you)
  gossip.rate(:you)
}

test "losing bids move the guess toward the rate that they suggest" {
  expect your_rate_after([]) == 10
  expect your_rate_after([8 * 14 + 12]) == 9
  expect your_rate_after([8 * 14 + 12; 4]) == 8
  expect your_rate_after([12 * 14 + 12; 4]) == 12
}

test "a pass or a win gives nothing away" {
  expect your_rate_after([none]) == 10
  expect your_rate_after([0], winner: :you) == 10
}

test "a wild bid counts for no more than a high one" {
  expect your_rate_after([Int.max_value()]) == 11
}

test "each losing rival is judged by its own bid and its own miles" {
  // This is 14 miles for you or Swift, and 4 for Ox.
  market = Market.new(Town { jobs: [move(1, "C1", "B2")] })
  gossip =
    Gossip.new().after_hearing(market, Bids { you: 0, ox: 12 * 4 + 12, swift: 8 * 14 + 12 }, :you)
  expect Firm.all.map(firm => gossip.rate(firm)) == [10, 11, 9]
}

test "a short detour says nothing about a rate" {
  // This is 2 miles for you.
  market = Market.new(Town { jobs: [move(1, "E5", "E4")] })
  gossip = Gossip.new().after_hearing(market, Bids { you: 500, ox: 100, swift: 100 }, :ox)
  expect gossip.rate(:you) == 10
}

test "the fines in a bid aren't taken for a high rate" {
  // This is 14 miles for you, and the unloading ends 50 minutes late.
  market = Market.new(Town { jobs: [move(1, "F3", "I2", due: 466)] })
  gossip =
    Gossip.new().after_hearing(market, Bids { you: 8 * 14 + 100 + 12, ox: 100, swift: 100 }, :ox)
  expect gossip.rate(:you) == 9
}
