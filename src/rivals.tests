import ./auction { Bids }
import ./firms { ByFirm }
import ./town { Town }
import ./testing/towns { move }

fn bid_in(market: Market, rival: Rival) -> Bid { rival.bid(market, Gossip.new(), 10, 5) }

test "a rival that's badly placed asks for its cost, and one that's well placed asks for more" {
  // This is 4 miles for Ox, and 14 for you or Swift.
  market = Market.new(Town { jobs: [move(1, "C1", "B2")] })
  expect bid_in(market, :swift) == 140 + 5
  expect bid_in(market, :ox) == 40 + 5 + (140 - 40) * 3 / 4
}

test "a rival charges you less when your route makes the job cheap for you" {
  var market = Market.new(Town { jobs: [move(1, "D1", "A2"), move(2, "C1", "B2")] })
  _ = market.sell(Bids { you: 0, ox: 1, swift: 1 }, ByFirm { you: 10, ox: 10, swift: 10 })
  expect bid_in(market, :ox) == 40 + 5
}

test "Swift bids below its cost for a job that makes a later one cheap" {
  market =
    Market.new(Town { jobs: [move(1, "C1", "B2"), move(2, "D1", "B3"), move(3, "H4", "H5")] })
  expect falls(market, :swift, 10).map(change => (change.job.number, change.fall())) == [(2, 140)]
  expect bid_in(market, :swift) == 140 - 42 + 5
}
