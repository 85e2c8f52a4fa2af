// Opens the bids of a sale or an offer, and says what came of them.
import /src/costs { fines }
import /src/firms { Firm }
import /src/game { Game }
import /src/market { Sale }
import /src/words { does, dollars }

// Opens the bids. `before` is the game as it was when they were made.
pub fn opening(before: Game, after: Game, sale: Sale) -> Text {
  outcome = if sale.winner == :you {
    your_gain(before, after)
  } else {
    fines_paid(after.market.holdups.you - before.market.holdups.you)
  }

  opened_bids(sale, does(sale.winner, "win")) + outcome
}

// Opens the bids for a job that you offered.
pub fn offer_opening(before: Game, after: Game, sale: Sale) -> Text {
  if sale.winner == :you { return opened_bids(sale, "You keep") }

  supposed = before.preview_offer(sale.job).day
  opened_bids(sale, "{sale.winner.title} takes over")
    + your_gain(before, after)
    + fines_paid(fines(after.market.day, :you) - fines(supposed, :you))
}

fn opened_bids(sale: Sale, winner_gets: Str) -> Text {
  bids = Firm.all.map(firm => "{firm.title} {sale.bids.of(firm).map(dollars) else "passed"}")
  is_tied = sale.winner.rivals().any(firm => sale.bids.of(firm) == sale.price)
  "The bids: {bids.join(", ")}.\n{winner_gets} job {sale.job.number}"
    + if is_tied { " by the tie order.\n" } else { ".\n" }
}

fn your_gain(before: Game, after: Game) -> Text {
  change = after.profit(:you) - before.profit(:you)
  "You {if change < 0 { "lose" } else { "make" }} {dollars(change.abs())} on it,"
    + " so your profit stands at {dollars(after.profit(:you))}.\n"
}

fn fines_paid(owed: Int) -> Text {
  if owed > 0 {
    "Its new route holds you up, so it pays {dollars(owed)} of your fines.\n"
  } else {
    ""
  }
}
