// Presents a job with its quote and the route behind it, when it's up for bids or on `quote N`.
import /src/auction { tie_order }
import /src/cost_changes { falls }
import /src/firms { Firm }
import /src/game { Game }
import /src/holdups { Holdup }
import /src/market { Market, Sale }
import /src/quotes { Quote, quote }
import /src/timetable { timetable }
import /src/town { Job, JobNumber, job_count }
import /src/words { address, clock, dollars, household, itemized, mention }

// Presents the job that's up for bids.
pub fn next_job(game: Game) -> Text {
  job = game.market.unsold()[0]
  var text = "--- Job {job.number} of {job_count} ---\n"
  text += describe(game.market, job) + priced_route(game.next_quote(:you), job) + best_falls(game)
  guesses = Firm.you.rivals().map(firm => {
    "{firm.title} about {dollars(game.gossip.cost(game.market, firm))}"
  })

  ties = tie_order(game.market.jobs_held()).map(firm => firm.title)
  text + "Gossip says it would cost {guesses.join(" and ")}.\nTie order: {ties.join(", ")}.\n"
}

fn best_falls(game: Game) -> Text {
  best = falls(game.market, :you, game.rates.you)
    .first_items(3)
    .map(change => { "job {change.job.number} by {dollars(change.fall())}" })

  if best.is_empty() { "" } else { "Winning it would cheapen {best.join(", ")}.\n" }
}

// Shows the route behind a job's cost, and behind any lower one that winning the next job brings.
pub fn job_quote(game: Game, number: JobNumber) -> Text {
  market = game.market
  job = market.job(number)
  if market.sale_of(job) is some(sale) {
    later = market.handover_of(job).map(handover => ", and then {sold_to(handover)}") else ""
    return "Job {number} went {sold_to(sale)}{later}.\n"
  }

  var text = describe(market, job)
  found = quote(market.day, :you, game.rates.you, job)
    else return text + "There's no quote until someone is hired to empty that home.\n"
  text += priced_route(found, job)
  if falls(market, :you, game.rates.you).first_where(each => each.job == job) is some(change) {
    text += "Suppose that you win job {market.unsold()[0].number} first.\n"
    text += priced_route(change.then, job)
  }

  text
}

fn sold_to(sale: Sale) -> Text { "to {mention(sale.winner)} for {dollars(sale.price)}" }

fn describe(market: Market, job: Job) -> Text {
  var text = "{household(job)}: {job.rooms.with_noun("room", "rooms")}"
  text += " from {address(job.from)} to {address(job.to)},"
  text += " between {clock(job.ready)} and {clock(job.due)}.\n"
  if market.day.town.tenant(job.to) is some(tenant) {
    mover = market.mover(tenant).map(firm => "won by {mention(firm)}") else "not sold yet"
    text += "{household(tenant)} must leave {address(job.to)} first (job {tenant.number}, {mover}).\n"
  }

  text
}

fn priced_route(found: Quote, job: Job) -> Text {
  // The route that you're quoted is always part of a real day.
  proved require found.day.supposed is none

  miles = "{found.extra_miles} more miles at {dollars(found.rate)}"
  parts = itemized(miles, found.own_fines, found.rivals_fines)
  "Your extra cost is {dollars(found.cost())} ({parts}), by this route:\n"
    + timetable(found.day, :you, job)
    + found.holdups.map(holdup_line).join("")
}

fn holdup_line(holdup: Holdup) -> Text {
  "It holds up {holdup.firm.title}: job {holdup.job.number} ends at {clock(holdup.ends)}"
    + " instead of {clock(holdup.ended)}, adding {dollars(holdup.added_fine)} in fines.\n"
}
