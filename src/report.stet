// Runs the day for the player, and opens the books.
import unicode
import ./costs { empty_miles, fine_per_minute, fines, miles, miles_home, minutes_late }
import ./day { Day, Visit, rooms_aboard }
import ./firms { Firm }
import ./game { Game, Handover }
import ./town { minutes_per_mile }
import ./words { address, clock, does, dollars, household, listed }

data Event { time: Int, until: Int?, text: Text }

pub fn moving_day(game: Game) -> Text {
  proved require game.is_over()  // This shows the rivals' secrets.

  leaders = game.leaders()
  """
    === MOVING DAY (town {game.seed}) ===
    {diary(game.market.day)}
    What each job would really have cost each firm (* won it):
    {hindsight(game)}{game.handovers.map(handover_line).join("")}
    {books(game)}
    {verdict(leaders, dollars(game.profit(leaders[0])))}

    """
}

// This is for a player who leaves early. The town's number gives away the rivals' secrets.
pub fn farewell(game: Game) -> Text {
  "You leave before the bidding is over. This was town {game.seed}.\n"
}

fn diary(day: Day) -> Text {
  events = Firm.all.flat_map(firm => events_of(day, firm)).sorted_by(event => event.time)
  lines: List<List<Text>> = events.map(event => {
    [clock(event.time) + (event.until.map(end => "-{clock(end)}") else ""), event.text]
  })

  unicode.format_table(lines, [])
}

fn events_of(day: Day, firm: Firm) -> List<Event> {
  trip = day.trips.of(firm)
  last = trip.last() else return []
  var events = List<Event>()
  for at, visit in trip {
    job = visit.stop.job
    if visit.stop.work == :unload and visit.starts > visit.arrives {
      text = "{does(firm, "wait")} outside {address(job.to)} until it's emptied."
      events.push(Event { time: visit.arrives, until: visit.starts, text })
    }

    text = "{work_done(firm, visit, rooms_aboard(trip[..at]))}."
    events.push(Event { time: visit.starts, until: visit.ends, text })
  }

  home = miles_home(day, firm)
  text = "{does(firm, "get")} back to the yard{after_empty(home)}."
  events.push(Event { time: last.ends + home * minutes_per_mile, until: none, text })
  events
}

fn work_done(firm: Firm, visit: Visit, rooms_before: Int) -> Text {
  job = visit.stop.job
  place = address(visit.stop.place())
  late = minutes_late(visit)
  match visit.stop.work {
    :load if rooms_before == 0 =>
      "{does(firm, "load")} {household(job)} at {place}{after_empty(visit.miles)}"
    :load => "{does(firm, "load")} {household(job)} at {place}, making {rooms_before + job.rooms} rooms aboard"
    :unload if late == 0 => "{does(firm, "move")} {household(job)} into {place}"
    :unload => "{does(firm, "move")} {household(job)} into {place}, {late} min LATE: a {dollars(late * fine_per_minute)} fine"
  }
}

fn after_empty(miles: Int) -> Text {
  if miles == 0 { "" } else { " after {miles.with_noun("empty mile", "empty miles")}" }
}

fn hindsight(game: Game) -> Text {
  var lines: List<List<Text>> = [["Job", "Family", "Price"] + Firm.all.map(firm => "{firm.title}")]
  for at, sale in game.market.sales {
    true_costs = Firm.all.map(firm => {
      "{if firm == sale.winner { "*" } else { "" }}{dollars(game.true_costs[at].of(firm))}"
    })

    lines.push(["{sale.job.number}", household(sale.job), dollars(sale.price)] + true_costs)
  }

  unicode.format_table(lines, [:right, :left, :right, :right, :right, :right])
}

fn handover_line(handover: Handover) -> Text {
  sale = handover.sale
  "{sale.winner.title} took over job {sale.job.number} for {dollars(sale.price)}."
    + " It saved you {dollars(handover.saved)}, and cost {sale.winner.title} {dollars(handover.cost)}.\n"
}

fn books(game: Game) -> Text {
  market = game.market
  day = market.day
  var lines: List<List<Text>> = [
    row("The books", firm => firm.title),
    row("Jobs", firm => "{market.jobs_held().of(firm)}"),
    row("Miles", firm => "{miles(day, firm)}"),
    row("Empty miles", firm => "{empty_miles(day, firm)}"),
    row("Rate per mile", firm => dollars(game.rates.of(firm))),
    row("Fees", firm => dollars(market.fees(firm))),
  ]

  if not game.handovers.is_empty() {
    lines.push(row("Farmed out", firm => dollars(market.handover_payments(firm))))
  }

  lines += [
    row("Driving", firm => dollars(-miles(day, firm) * game.rates.of(firm))),
    row("Late fines", firm => dollars(-fines(day, firm))),
    row("Holdups", firm => dollars(market.holdups.of(firm))),
    row("Profit", firm => dollars(game.profit(firm))),
  ]

  unicode.format_table(lines, [:left, :right, :right, :right])
}

fn row(title: Str, cell: fn(Firm) -> Text) -> List<Text> { [title] + Firm.all.map(cell) }

fn verdict(leaders: [Firm], profit: Str) -> Text {
  if leaders.size == 1 {
    return "{does(leaders[0], "take")} the day, with a profit of {profit}."
  }

  "{listed(leaders.map(firm => "{firm.title}"))} share the day, with {profit} each."
}
