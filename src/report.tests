import server/scenarios { run_command }
import ./main { with_game }
import ./market { Sale }
import ./town { Place, Town }
import ./testing/games { Player, game_after, random_turns }
import ./testing/printed { blocks_apart, minutes_in, number_in, squeezed_lines }
import ./testing/towns { at, day_of, move, waiting_town }

// Returns the three figures on the line that has this title.
fn figures(text: Str, title: Str) -> List<Int> {
  line = text.lines().first_where(each => each.starts_with(title)) else panic("no {title}")
  line.replace("$", "").replace(",", "").words().filter_map(word => word.to_int())
}

// What an onlooker counts for one wagon.
data Tally {
  place: Place,
  free_at: Int = 480,
  rooms: Int = 0,
  miles: Int = 0,
  empty_miles: Int = 0,
  fines: Int = 0,
}

fn Tally.drive(edit self, to: Place, is_there_by: Int) {
  blocks = blocks_apart(@place, to)
  expect @free_at + 4 * blocks <= is_there_by
  @miles += blocks
  if @rooms == 0 { @empty_miles += blocks }
  @place = to
}

const yards = ["E5", "C2", "H2"]

// Follows the wagons through a printed diary, and checks the rules of the day from that alone.
fn follow_diary(text: Str, game: Game, movers: [Firm]) -> List<Tally> {
  jobs = game.market.day.town.jobs
  var tallies = yards.map(yard => Tally { place: at(yard) })
  var loaded_at = Map<Int, Int>(), moved_in = Set<Int>()
  for line in text.lines() {
    words = line.words().list()
    [time, title, verb, family, ..] = words else continue
    firm = Firm.all.first_where(each => each.title == title) else continue
    edit wagon = tallies[Int(firm)]
    if verb.starts_with("get") { wagon.drive(at(yards[Int(firm)]), minutes_in(time)) }
    job = jobs.first_where(each => household(each) == family) else continue
    (starts, ends) = (minutes_in(time), minutes_in(time[6..]))
    expect firm == movers[job.number - 1] and ends - starts == 4 * job.rooms
    wagon.drive(at(words[5]), starts)
    wagon.free_at = ends
    if verb.starts_with("load") {
      expect wagon.place == job.from and starts >= job.ready and not loaded_at.has(job.number)
      loaded_at[job.number] = ends
      wagon.rooms += job.rooms
      expect wagon.rooms <= 8
    } else {
      expect wagon.place == job.to and loaded_at.has(job.number) and not moved_in.has(job.number)
      for tenant in jobs.filter(each => each.from == job.to) {
        expect loaded_at.get(tenant.number) is some(emptied) and emptied <= starts
      }

      moved_in.add(job.number)
      wagon.rooms -= job.rooms
      wagon.fines += 2 * max(ends - job.due, 0)
    }
  }

  expect moved_in.size == 12
  expect tallies.map(tally => tally.place) == yards.map(at)
  tallies
}

test "the diary tells the firms' day in order, with empty miles, waits and fines" {
  town = Town { jobs: waiting_town().jobs + [move(3, "C4", "C2")] }
  expect diary(day_of(town, "+2 -2", "+3 +1 -1 -3")) == """
    08:08-08:12  You load Baptiste at E3 after 2 empty miles.
    08:08-08:12  Ox loads Chen at C4 after 2 empty miles.
    08:16-10:08  You wait outside E4 until it's emptied.
    10:00-10:08  Ox loads Abbott at E4, making 3 rooms aboard.
    10:08-10:12  You move Baptiste into E4, 12 min LATE: a $24 fine.
    10:16        You get back to the yard after 1 empty mile.
    10:36-10:44  Ox moves Abbott into A1.
    10:56-11:00  Ox moves Chen into C2.
    11:00        Ox gets back to the yard.

    """
}

test "the diary stays in order past midnight" with scenarios {
  with_game(() => {
    expect run_command("--seed 47", input: "0\n".repeat(12)).stdout.contains("""
      23:52-24:12  You move Kowal into A6, 747 min LATE: a $1,494 fine.
      24:40-25:04  You load Ito at H6 after 7 empty miles.
      25:40-26:04  You move Ito into D1, 634 min LATE: a $1,268 fine.
      26:24        You get back to the yard after 5 empty miles.

      What each job
      """)
  })
}

test "firms with the same profit share the day" {
  game = game_after(1, [some(0); 12])
  expect moving_day(game).ends_with("\nOx and Swift share the day, with $0 each.\n")
}

test "a tie of all three firms is written as a list" with scenarios {
  with_game(() => {
    expect run_command("--seed 542", input: "pass\n".repeat(11) + "228\n").stdout
      .ends_with("\nYou, Ox and Swift share the day, with $108 each.\n")
  })
}

test "every way that the day can end is told in plain English" {
  endings: List<(List<Firm>, Text)> = [
    ([:you], "You take the day, with a profit of $5."),
    ([:ox], "Ox takes the day, with a profit of $5."),
    ([:swift], "Swift takes the day, with a profit of $5."),
    ([:you, :ox], "You and Ox share the day, with $5 each."),
    ([:you, :swift], "You and Swift share the day, with $5 each."),
    ([:ox, :swift], "Ox and Swift share the day, with $5 each."),
    ([:you, :ox, :swift], "You, Ox and Swift share the day, with $5 each."),
  ]

  for (leaders, sentence) in endings { expect verdict(leaders, "$5") == sentence }
}

test "the printed books add up" (seed: u64, markups: [i8; 12]) {
  var game = Game.new(seed)
  for markup in markups { _ = game.bid(max(game.next_quote(:you).cost() + markup, 0)) }
  text = books(game)
  expect figures(text, "Jobs").sum() == 12 and figures(text, "Holdups").sum() == 0
  for firm in 0..3 {
    expect figures(text, "Driving")[firm]
      == -figures(text, "Miles")[firm] * figures(text, "Rate")[firm]
    expect figures(text, "Profit")[firm]
      == ["Fees", "Driving", "Late fines", "Holdups"].sum(title => figures(text, title)[firm])
  }
}

test "the printed day keeps the rules, and each firm's books are those of its own wagon" (
  seed: u64,
  markups: [i8; 12],
) {
  var game = Game.new(seed), jobs = [0, 0, 0], fees = [0, 0, 0]
  for markup in markups {
    sale = game.bid(max(game.next_quote(:you).cost() + markup, 0))
    jobs[Int(sale.winner)] += 1
    fees[Int(sale.winner)] += sale.price
  }

  text = moving_day(game)
  tallies = follow_diary(text, game, game.market.sales.map(sale => sale.winner))
  expect figures(text, "Miles") == tallies.map(tally => tally.miles)
  expect figures(text, "Empty miles") == tallies.map(tally => tally.empty_miles)
  expect figures(text, "Late fines") == tallies.map(tally => -tally.fines)
  expect figures(text, "Jobs") == jobs and figures(text, "Fees") == fees
  expect figures(text, "Rate") == [game.rates.you, game.rates.ox, game.rates.swift]

  profits = figures(text, "Profit")
  best = max(profits[0], max(profits[1], profits[2]))
  last_line = text.lines().last() else ""
  expect number_in(last_line[last_line.find('$') else 0..]) == best.abs()
  expect last_line.contains("-$") == (best < 0)
  for column, title in ["You", "Ox", "Swift"] {
    expect last_line.contains(title) == (profits[column] == best)
  }
}

test "the true costs that are printed are each firm's own quotes, and explain its profit" (
  seed: u64,
  markups: [i8; 12],
) {
  var game = Game.new(seed), rows = List<List<Text>>(), profits = [0, 0, 0]
  for markup in markups {
    quoted = Firm.all.map(firm => game.next_quote(firm).cost())
    sale = game.bid(max(quoted[0] + markup, 0))
    var cells = quoted.map(dollars)
    cells[Int(sale.winner)].insert(0, "*")
    rows.push(["{sale.job.number}", household(sale.job), dollars(sale.price)] + cells)
    profits[Int(sale.winner)] += sale.price - quoted[Int(sale.winner)]
  }

  text = moving_day(game)
  printed = squeezed_lines(text.cut_text("(* won it):\n").1 else "")
  expect printed[0] == "Job Family Price You Ox Swift"
  expect printed[1..13] == rows.map(cells => cells.join(" "))
  expect figures(text, "Profit") == profits
}

test "a handover is listed after the true costs, and has a row in the books" with scenarios {
  with_game(() => {
    played = run_command("--seed 4", input: "100\noffer 1 150\n" + "pass\n".repeat(11)).stdout
    lines = squeezed_lines(played.cut_text("(* won it):\n").1 else "")
    expect lines[1].starts_with("1 Abbott $100 *$192 ")
    expect lines[13..17] == [
      "Swift took over job 1 for $101. It saved you $192, and cost Swift $54.",
      "",
      "The books You Ox Swift",
      "Jobs 0 7 5",
    ]

    expect lines[20..26] == [
      "Fees $100 $730 $543",
      "Farmed out -$101 $0 $101",
      "Driving $0 -$384 -$396",
      "Late fines $0 $0 -$68",
      "Holdups $0 $0 $0",
      "Profit -$1 $346 $180",
    ]
  })
}

test "the fines that a handover spares a rival, or adds to yours, go under Holdups" {
  // Swift is spared the $200 fine that it had priced into its bid, and you're credited with that.
  var game = game_after(30, [0, 0, none])
  expect game.profit(:swift) == -27
  _ = game.offer(game.market.job(1), 400)
  expect game.profit(:swift) == -27 and figures(books(game), "Holdups") == [200, 0, -200]

  game = game_after(18, [0, 0, none])
  _ = game.offer(game.market.job(1), 249)
  expect game.handovers.map(handover => (handover.saved, handover.cost)) == [(250, 222)]
  expect figures(books(game), "Holdups") == [62, -62, 0]
}

test "a taker's cost is printed even if it's below $0" {
  var game = game_after(30, [0, 0, none])
  _ = game.offer(game.market.job(2), 0)
  expect game.handovers.map(handover_line)
    == ["Swift took over job 2 for $0. It saved you $298, and cost Swift -$68.\n"]
  expect figures(books(game), "Farmed out") == [0, 0, 0]
}

test "after any offers, the printed day keeps the rules, and the printed deals explain each profit" (
  seed: u64,
  eagerness: u8,
) {
  player = Player { bid_chance: 0.5, highest_bid: 40, offer_chance: F64(eagerness) / 256.0 }
  turns = random_turns(seed, player)
  var movers = List<Firm>(), told = List<Text>(), fees = [0, 0, 0], payments = [0, 0, 0]
  for turn in turns {
    Sale { job, winner, price, .. } = turn.sale
    if not turn.is_offer {
      movers.push(winner)
      fees[Int(winner)] += price
    } else if turn.is_handover() {
      movers[job.number - 1] = winner
      payments[0] -= price
      payments[Int(winner)] += price
      told.push("{winner.title} took over job {job.number} for {dollars(price)}. ")
    }
  }

  game = turns[turns.size - 1].after
  text = moving_day(game)
  tallies = follow_diary(text, game, movers)
  expect figures(text, "Miles") == tallies.map(tally => tally.miles)
  expect figures(text, "Late fines") == tallies.map(tally => -tally.fines)
  expect figures(text, "Jobs") == Firm.all.map(firm => movers.count(mover => mover == firm))
  expect figures(text, "Fees") == fees and figures(text, "Holdups").sum() == 0
  expect if told.is_empty() {
    not text.contains("Farmed")
  } else {
    figures(text, "Farmed") == payments
  }

  // A profit is the firm's fees, less its starred costs, and then what it made on each handover.
  var profits = Firm.all.map(firm => fees[Int(firm)] + payments[Int(firm)])
  printed = (text.cut_text("(* won it):\n").1 else "").cut_text("\n\n").0.lines()
  for line in printed[1..13] {
    for column, cell in line.words().list()[3..] {
      if cell.starts_with("*") { profits[column] -= number_in(cell) }
    }
  }

  expect printed.size == 13 + told.size
  for at, line in printed[13..] {
    some([_, _, _, saved, _, _, taker, cost]) = line.strip_prefix(told[at])
        .map(rest => rest.words().list())
      else panic("the handovers are listed in the order made")
    profits[0] += number_in(saved.trim_suffix(","))
    profits[if taker == "Ox" { 1 } else { 2 }] -= number_in(cost)
  }

  expect figures(text, "Profit") == profits
  for firm in 0..3 {
    expect profits[firm] - payments[firm]
      == ["Fees", "Driving", "Late fines", "Holdups"].sum(title => figures(text, title)[firm])
  }
}
