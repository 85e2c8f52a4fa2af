// Lists every job, with who has it or what it would cost you.
import unicode
import /src/game { Game }
import /src/quotes { quote }
import /src/town { Job }
import /src/words { address, clock, dollars, household }

pub fn job_list(game: Game) -> Text {
  town = game.market.day.town
  var lines: List<List<Text>> = [["Job", "Family", "Move", "Rooms", "Window", "After", "Standing"]]
  for job in town.jobs {
    lines.push([
      "{job.number}",
      household(job),
      "{address(job.from)} to {address(job.to)}",
      "{job.rooms}",
      "{clock(job.ready)}-{clock(job.due)}",
      town.tenant(job.to).map(tenant => "job {tenant.number}") else "",
      status(game, job),
    ])
  }

  unicode.format_table(lines, [:right, :left, :left, :right])
    + "Those costs change as jobs are won. Type quote and a number to see a route.\n"
}

// This fills the column that's headed "Standing".
fn status(game: Game, job: Job) -> Text {
  if game.market.handover_of(job) is some(handover) {
    return "{handover.winner.title} took over at {dollars(handover.price)}"
  }

  if game.market.sale_of(job) is some(sale) {
    return "{sale.winner.title} won at {dollars(sale.price)}"
  }

  found = quote(game.market.day, :you, game.rates.you, job) else return "no quote yet"
  "would cost you {dollars(found.cost())}"
}
