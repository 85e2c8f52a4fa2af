import ./auction { Bid }
import ./samples { move }
import ./town { Town }

// The job is a round trip of 14 miles for you.
fn your_rate_after(bids: [Bid?], winner: Firm = :ox) -> Rate {
  market = Market.new(Town { jobs: [move(1, "F3", "I2")] })
  var gossip = Gossip.new()
  for you in bids {
    gossip.hear(market, Bids { you, ox: 100, swift: 100 }, winner)
  }

  expect gossip.cost(market, :you) == 14 * gossip.rate(:you)
  gossip.rate(:you)
}

test "losing bids move the guess toward the rate that they suggest" {
  expect your_rate_after([]) == 10
  expect your_rate_after([8 * 14 + 12]) == 9
  expect your_rate_after([8 * 14 + 12; 4]) == 8
  expect your_rate_after([12 * 14 + 12; 4]) == 12
}

test "a pass or a win gives nothing away" {
  expect your_rate_after([none]) == 10
  expect your_rate_after([0], winner: :you) == 10
}

test "a wild bid counts for no more than a high one" {
  expect your_rate_after([Int.max_value()]) == 11
}
