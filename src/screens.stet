// What the player reads while the bidding goes on. The larger screens each have a file in screens/.
import ./commands { Screen }
import ./firms { Firm }
import ./game { Game, look_alike }
import ./market { Sale }
import ./screens/help { help }
import ./screens/job_list { job_list }
import ./screens/job_offer { job_offer }
import ./screens/job_quote { job_quote, next_job }
import ./screens/openings { offer_opening, opening }
import ./screens/score { score }
import ./street_map { street_map }
import ./timetable { timetable }
import ./town { job_count, wagon_capacity }
import ./words { address, dollars }

part proofs/screens

pub fn greeting(game: Game) -> Text { welcome(game) + "\n" + next_job(game) }

pub fn welcome(game: Game) -> Text {
  """
    BIDS FOR MOVING DAY

    Every lease in town ends tomorrow. You bid against Ox and Swift for {job_count} moves,
    one at a time. The lowest sealed bid wins, and the best profit takes the day.
    Your wagon starts at {address(Firm.you.yard)}, holds {wagon_capacity} rooms and costs you ${game.rates.you} a mile.
    Type help for the rules.

    {job_list(game)}
    """
}

pub fn show(game: Game, screen: Screen) -> Text {
  match screen {
    :jobs => job_list(game)
    :quote(number) => job_quote(game, number)
    :offer(number) => job_offer(game, number)
    :route(:you) => your_route(game)
    :route(rival) => "{rival.title}'s route:\n" + timetable(game.market.day, rival)
    :map => map(game)
    :score => score(game)
    :help => help()
  }
}

pub fn your_route(game: Game) -> Text {
  timetable(game.market.day, :you) + "Your profit stands at {dollars(game.profit(:you))}.\n"
}

pub fn map(game: Game) -> Text {
  yours = game.market.day.town.jobs.filter(job => game.market.mover(job) == :you)
  unsold = game.market.unsold()
  street_map(game.next_quote(:you).day, :you, yours + unsold)
    + "This is your route if you win job {unsold[0].number}. + loads a job, and - unloads it.\n"
}

pub fn prompt(game: Game) -> Text {
  market = game.market
  offer = if market.sales.any(sale => market.refusal(sale.job) is none) { " offer N," } else { "" }
  "Your bid for job {market.unsold()[0].number}? (dollars, pass, jobs, quote N,{offer} route, map, help)\n"
}
