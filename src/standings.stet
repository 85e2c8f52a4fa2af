// How the firms stand during the bidding, as far as the player may know.
import ./costs { miles }
import ./firms { Firm }
import ./game { Game }

pub data Standing { firm: Firm, jobs: Int, miles: Int, takings: Int, profit: Int }

// Lists the firms with the best profit first. A rival's profit is a guess.
pub fn standings(game: Game) -> List<Standing> {
  claim result.size == 3 and every firm: Firm {
    any row in result { row.firm == firm }
  }

  claim is_ahead(result[0], result[1]) and is_ahead(result[1], result[2])

  // Your own profit is your true one, which `route` gives.
  claim every row in result {
    if row.firm == :you { row.profit == game.profit(:you) }
  }

  // A rival's is out only by the gossip's mistake about its rate, for each mile that's shown.
  claim every row in result {
    mistake = game.rates.of(row.firm) - game.gossip.rate(row.firm)
    if row.firm != :you { row.profit - game.profit(row.firm) == row.miles * mistake }
  }

  Firm.all.map(firm => standing(game, firm)).sorted_by(row => -row.profit)
}

spec fn is_ahead(row: Standing, other: Standing) -> Bool {
  row.profit > other.profit or (row.profit == other.profit and Int(row.firm) < Int(other.firm))
}

fn standing(game: Game, firm: Firm) -> Standing {
  // A rival's true profit, beside its takings and miles, would give away its rate.
  rate = if firm == :you { game.rates.you } else { game.gossip.rate(firm) }
  market = game.market
  Standing {
    firm,
    jobs: market.jobs_held().of(firm),
    miles: miles(market.day, firm),
    takings: market.fees(firm) + market.handover_payments(firm),
    profit: market.profit(firm, rate),
  }
}
