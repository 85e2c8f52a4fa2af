// How the firms stand during the bidding, as far as the player may know.
import ./costs { miles }
import ./firms { Firm }
import ./game { Game }

pub data Standing { firm: Firm, jobs: Int, miles: Int, takings: Int, profit: Int }

// Lists the firms with the best profit first. A rival's profit is a guess.
pub fn standings(game: Game) -> List<Standing> {
  Firm.all.map(firm => standing(game, firm)).sorted_by(row => -row.profit)
}

fn standing(game: Game, firm: Firm) -> Standing {
  // A rival's true profit, beside its takings and miles, would give away its rate.
  rate = if firm == :you { game.rates.you } else { game.gossip.rate(firm) }
  market = game.market
  Standing {
    firm,
    jobs: market.jobs_won().of(firm),
    miles: miles(market.day, firm),
    takings: market.fees(firm) + market.farmed_out(firm),
    profit: market.profit(firm, rate),
  }
}
