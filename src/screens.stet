// What the player reads while the bidding goes on.
import ./commands { Screen }
import ./costs { fines }
import ./firms { Firm }
import ./game { Game, look_alike }
import ./market { Sale }
import ./quotes { quote }
import ./screens/help { help }
import ./screens/job_list { job_list }
import ./screens/job_offer { job_offer }
import ./screens/job_quote { job_quote, next_job }
import ./screens/score { score }
import ./street_map { street_map }
import ./timetable { timetable }
import ./town { job_count, wagon_capacity }
import ./words { address, does, dollars }

pub fn greeting(game: Game) -> Text { welcome(game) + "\n" + next_job(game) }

pub fn welcome(game: Game) -> Text {
  """
    BIDS FOR MOVING DAY

    Every lease in town ends tomorrow. You bid against Ox and Swift for {job_count} moves,
    one at a time. The lowest sealed bid wins, and the best profit takes the day.
    Your wagon starts at {address(Firm.you.yard)}, holds {wagon_capacity} rooms and costs you ${game.rates.you} a mile.
    Type help for the rules.

    {job_list(game)}
    """
}

pub fn show(game: Game, screen: Screen) -> Text {
  match screen {
    :jobs => job_list(game)
    :quote(number) => job_quote(game, number)
    :offer(number) => job_offer(game, number)
    :route(:you) => your_route(game)
    :route(rival) => "{rival.title}'s route:\n" + timetable(game.market.day, rival)
    :map => map(game)
    :score => score(game)
    :help => help()
  }
}

pub fn your_route(game: Game) -> Text {
  timetable(game.market.day, :you) + "Your profit stands at {dollars(game.profit(:you))}.\n"
}

pub fn map(game: Game) -> Text {
  yours = game.market.day.town.jobs.filter(job => game.market.mover(job) == :you)
  unsold = game.market.unsold()
  street_map(game.next_quote(:you).day, :you, yours + unsold)
    + "This is your route if you win job {unsold[0].number}. + loads a job, and - unloads it.\n"
}

pub fn prompt(game: Game) -> Text {
  market = game.market
  offer = if market.sales.any(sale => market.refusal(sale.job) is none) { " offer N," } else { "" }
  "Your bid for job {market.unsold()[0].number}? (dollars, pass, jobs, quote N,{offer} route, map, help)\n"
}

// Opens the bids. `before` is the game as it was when they were made.
pub fn opening(before: Game, after: Game, sale: Sale) -> Text {
  outcome = if sale.winner == :you {
    your_gain(before, after)
  } else {
    fines_paid(after.market.holdups.you - before.market.holdups.you)
  }

  opened_bids(sale, does(sale.winner, "win")) + outcome
}

// Opens the bids for a job that you offered.
pub fn offer_opening(before: Game, after: Game, sale: Sale) -> Text {
  if sale.winner == :you { return opened_bids(sale, "You keep") }

  supposed = before.preview_offer(sale.job).day
  opened_bids(sale, "{sale.winner.title} takes over")
    + your_gain(before, after)
    + fines_paid(fines(after.market.day, :you) - fines(supposed, :you))
}

fn opened_bids(sale: Sale, winner_gets: Str) -> Text {
  bids = Firm.all.map(firm => "{firm.title} {sale.bids.of(firm).map(dollars) else "passed"}")
  is_tied = sale.winner.rivals().any(firm => sale.bids.of(firm) == sale.price)
  "The bids: {bids.join(", ")}.\n{winner_gets} job {sale.job.number}"
    + if is_tied { " by the tie order.\n" } else { ".\n" }
}

fn your_gain(before: Game, after: Game) -> Text {
  change = after.profit(:you) - before.profit(:you)
  "You {if change < 0 { "lose" } else { "make" }} {dollars(change.abs())} on it,"
    + " so your profit stands at {dollars(after.profit(:you))}.\n"
}

fn fines_paid(owed: Int) -> Text {
  if owed > 0 {
    "Its new route holds you up, so it pays {dollars(owed)} of your fines.\n"
  } else {
    ""
  }
}

// Nothing that the player is shown during the bidding depends on the rivals' secrets. main.stet
// claims that the greeting and the prompt are all that's printed outside a reply or the farewell.
pub proof fn screens_keep_secrets(a: Game, b: Game, screen: Screen) {
  require look_alike(a, b, :you)
  claim greeting(a) == greeting(b)
  claim next_job(a) == next_job(b)
  claim show(a, screen) == show(b, screen)
  claim prompt(a) == prompt(b)
}

// The opening of the bids gives away no more than the bids and the routes.
pub proof fn opening_keeps_secrets(a: Game, a_after: Game, b: Game, b_after: Game, sale: Sale) {
  require look_alike(a, b, :you), look_alike(a_after, b_after, :you)
  claim opening(a, a_after, sale) == opening(b, b_after, sale)
  claim offer_opening(a, a_after, sale) == offer_opening(b, b_after, sale)
}
