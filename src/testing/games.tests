// Plays games for the tests.
import /src/auction { Bid, Bids }
import /src/firms { Firm }

pub fn bid_of(bids: Bids, firm: Firm) -> Bid { bids.of(firm) else panic("{firm} doesn't pass") }
