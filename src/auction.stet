// Decides who wins a job.
import ./firms { ByFirm, Firm }

pub type Bid = Int where it >= 0  // This is in whole dollars.

// A firm that passes has none. The computer firms always bid at a job's first sale, and the player
// always bids in an offer, so somebody wins.
pub data Bids { you: Bid?, ox: Bid?, swift: Bid? }
  where you is not none or ox is not none or swift is not none

pub table Bids.of(self, firm: Firm) -> Bid? {
  _ | :you   => @you
  _ | :ox    => @ox
  _ | :swift => @swift
}

// Lists the firms in the order in which they win ties: fewest jobs first, and then as they're
// listed.
pub fn tie_order(jobs_held: ByFirm<Int>) -> List<Firm> {
  claim result.size == 3 and every firm: Firm { result.has(firm) }
  claim wins_tie(jobs_held, result[0], result[1]) and wins_tie(jobs_held, result[1], result[2])

  Firm.all.sorted_by(firm => jobs_held.of(firm))
}

// Returns the winner, and its bid.
pub fn lowest_bid(bids: Bids, jobs_held: ByFirm<Int>) -> (Firm, Bid) {
  claim bids.of(result.0) == result.1

  // The winner is paid its own bid, and no bid is lower, whatever `Bids.of` may say.
  claim match result.0 {
    :you => bids.you == result.1
    :ox => bids.ox == result.1
    :swift => bids.swift == result.1
  }

  claim every bid in [bids.you, bids.ox, bids.swift] { result.1 <= (bid else result.1) }
  claim every other: Firm {
    if bids.of(other) is some(bid) { result.1 <= bid }
  }

  claim every other: Firm {
    if other != result.0 and bids.of(other) == result.1 { wins_tie(jobs_held, result.0, other) }
  }

  price = Firm.all.filter_map(firm => bids.of(firm)).min() else panic("somebody bids")
  winner = tie_order(jobs_held).first_where(firm => bids.of(firm) == price)
    else panic("the lowest bid is somebody's")
  (winner, price)
}

spec fn wins_tie(jobs_held: ByFirm<Int>, firm: Firm, other: Firm) -> Bool {
  jobs_held.of(firm) < jobs_held.of(other)
    or (jobs_held.of(firm) == jobs_held.of(other) and Int(firm) < Int(other))
}
