import ./testing/games {
  Offset, Player, Turn, bid_of, bid_to_match, game_after, offerable, turns_in_first_towns,
}
import ./testing/pricing { model_cost }
import ./testing/printed {
  amount_before, listed_cost, number_in, price_of, printed_miles, printed_tie_order, text_after,
}

test "you're told when a rival pays for holding you up" {
  var told = 0
  for seed in 0..20 {
    var game = Game.new(u64(seed))
    while not game.is_over() {
      before = game
      sale = game.bid(if game.market.sales.size % 2 == 1 { 0 } else { none })
      if sale.winner == :you { continue }
      added = costs.fines(game.market.day, :you) - costs.fines(before.market.day, :you)
      expect opening(before, game, sale).contains("pays {dollars(added)} of your fines")
        == (added > 0)
      if added > 0 { told += 1 }
    }
  }

  expect told > 0
}

test "the tie order that's shown is the one that settles the tie" (
  seed: u64,
  offsets: [Offset; job_count],
) {
  var game = Game.new(seed), ranks = [(0, 1, "You"), (0, 2, "Ox"), (0, 3, "Swift")]
  for offset in offsets {
    shown = printed_tie_order(next_job(game))
    expect shown == ranks.sorted().map(rank => "{rank.2}")

    before = game
    sale = game.bid(max(bid_to_match(game) + offset, 0))
    lowest = Firm.all.filter(firm => sale.bids.of(firm) == sale.price).map(firm => firm.title)
    expect shown.first_where(title => lowest.has(title)) == sale.winner.title
    winner = ["You win", "Ox wins", "Swift wins"][Int(sale.winner)]
    reason = if lowest.size > 1 { " by the tie order" } else { "" }
    expect opening(before, game, sale).lines()[1] == "{winner} job {sale.job.number}{reason}."
    ranks[Int(sale.winner)].0 += 1
  }
}

test "your profit moves by your bid less the cost that you were shown, and by nothing else" (
  seed: u64,
  offsets: [Offset; job_count],
) {
  var game = Game.new(seed), profit = 0
  expect welcome(game).contains("costs you ${game.rates.you} a mile")
  for offset in offsets {
    before = game
    bid = max(bid_to_match(game) + offset, 0)
    gain = bid - number_in(text_after(next_job(game), "Your extra cost is "))
    sale = game.bid(bid)
    opened = opening(before, game, sale)
    expect text_after(opened, "The bids: ")
      == "You {dollars(bid)}, Ox {dollars(bid_of(sale.bids, :ox))}, Swift {dollars(bid_of(sale.bids, :swift))}."
    if sale.winner == :you {
      profit += gain
      expect number_in(text_after(opened, if gain < 0 { "You lose " } else { "You make " }))
        == gain.abs()
      expect number_in(text_after(opened, "your profit stands at ")) == profit
    }

    expect number_in(text_after(your_route(game), "Your profit stands at ")) == profit
  }
}

test "the map has the route that you'd get by winning, and leaves out the rivals' jobs" {
  var game = game_after(1, [none, 0])
  shown = map(game)
  _ = game.bid(0)
  expect shown.starts_with(street_map(game.market.day, :you, game.market.day.town.jobs[1..]))
  expect shown.contains("if you win job 3.")
}

// Checks what's printed when you look at the offer and when you make it, and returns the latter.
fn check_offer(turn: Turn) -> Text {
  Turn { before, sale, after: game, .. } = turn
  job = sale.job
  shown = job_offer(before, job.number)
  heading = shown.lines()[0]
  saving = number_in(text_after(shown, " you save "))
  fewer = printed_miles(your_route(before)) - printed_miles(shown)
  own = fewer * before.rates.you + amount_before(heading, " in fines")
  expect heading.contains("({fewer} fewer miles at ${before.rates.you}")
  expect not heading.contains(", $0 ")
  expect own == price_of(your_route(before), before) - price_of(shown, before)
  expect saving == own + amount_before(heading, " for holding up rivals")

  ties = printed_tie_order(next_job(before))
  lowest = Firm.all.filter(firm => sale.bids.of(firm) == sale.price).map(firm => firm.title)
  expect ties.first_where(title => lowest.has(title)) == sale.winner.title

  winner = ["You keep", "Ox takes over", "Swift takes over"][Int(sale.winner)]
  reason = if lowest.size > 1 { " by the tie order" } else { "" }
  var expected: List<Text> = ["{winner} job {job.number}{reason}."]
  gain = if sale.winner == :you { 0 } else { saving - sale.price }
  profit = number_in(text_after(your_route(before), "Your profit stands at ")) + gain
  expect number_in(text_after(your_route(game), "Your profit stands at ")) == profit
  if sale.winner != :you {
    change = if gain < 0 { "lose {dollars(-gain)}" } else { "make {dollars(gain)}" }
    expected.push("You {change} on it, so your profit stands at {dollars(profit)}.")
    held_up = price_of(your_route(game), game) - price_of(shown, game)
    if held_up > 0 {
      expected.push("Its new route holds you up, so it pays {dollars(held_up)} of your fines.")
    }
  }

  opened = offer_opening(before, game, sale)
  expect opened.lines()[1..].join("\n") == expected.join("\n")
  opened
}

test "an offer's saving is that of its printed route, and a handover brings you that less the bid" {
  var openings = ""
  player = Player { bid_chance: 0.4, offer_chance: 0.4, offers_close: true }
  for turn in turns_in_first_towns(100, player) {
    expect prompt(turn.before).contains("offer N") == not offerable(turn.before).is_empty()
    if turn.is_offer { openings += check_offer(turn) }
  }

  // Each of the rarer wordings was among those checked.
  for wording in ["You lose ", "You make ", "holds you up", " passed"] {
    expect openings.contains(wording)
  }

  expect openings.lines().any(line => line.starts_with("You keep") and line.ends_with("order."))
}

// Reads the jobs that an offer warns of, each with its rise. The line has to follow the timetable.
fn warnings(game: Game, offered: Job) -> List<(Int, Int)> {
  lines = job_offer(game, offered.number).lines()
  between = lines[1 + timetable(game.preview_offer(offered).day, :you).lines().size..lines.size - 2]
  if between.is_empty() { return [] }
  expect between.size == 1
  text_after(between[0], "Handing it over would add about ")
    .split_text(", ")
    .map(part => (number_in(text_after(part, " for job ")), number_in(part)))
}

// Works out which jobs an offer should warn of, each with its rise.
fn model_warnings(game: Game, offered: Job) -> List<(Int, Int)> {
  supposed = game.preview_offer(offered).day
  rate = game.rates.you
  var up = List<(Int, Int)>(), others = List<(Int, Int)>()
  for at, job in game.market.unsold() {
    now = model_cost(game.market.day, job, :you, rate) else continue
    later = model_cost(supposed, job, :you, rate, supposed.supposed) else panic("it still fits")
    if later <= now { continue }
    if at == 0 {
      up.push((job.number, later - now))
    } else {
      others.push((job.number, later - now))
    }
  }

  copy (up + others.sorted_by(((number, rise)) => (-rise, number))).first_items(3)
}

// Plays the first towns at random, and at each prompt, looks at each job that you may offer.
fn look_at_offers(towns: Int, look: fn(Game, Job)) {
  for turn in turns_in_first_towns(towns, Player { bid_chance: 0.4, offer_chance: 0.1 }) {
    for job in offerable(turn.before) { look(turn.before, job) }
  }
}

test "an offer warns of the same rises as a plain model" {
  var by_size = [0, 0, 0, 0], moving_in = 0, ties = 0
  look_at_offers(60, (game, offered) => {
    shown = warnings(game, offered)
    expect shown == model_warnings(game, offered)
    by_size[shown.size] += 1
    moving_in += shown.count(((number, _)) => game.market.job(number).to == offered.from)
    if shown.size == 3 and shown[1].1 == shown[2].1 { ties += 1 }
  })

  // Those checked had every length, equal rises, and jobs that move into the offered job's home.
  expect by_size.all(seen => seen >= 20) and ties >= 10 and moving_in >= 10
}

// Whether none of these jobs shares a home with the offered job or with a rival's. Then no taker
// can hold them up, or be held up by them.
fn keep_to_themselves(game: Game, jobs: [Job], offered: Job) -> Bool {
  game.market.sales.all(sale => {
    theirs = sale.job
    (theirs != offered and game.market.mover(theirs) == :you)
      or jobs.all(job => job.to != theirs.from and job.from != theirs.to)
  })
}

// This compares the warning with what really happens, and knows nothing of how it's worked out.
test "where the taker's timing can't matter, a handover brings just the rises that you were told of" {
  var told = 0, spared = 0
  look_at_offers(100, (game, offered) => {
    var handed_over = copy game
    if handed_over.offer(offered, Int.max_value()).winner == :you { return }
    kept = handed_over.market.day.route(:you).map(stop => stop.job)
    shown = warnings(game, offered)
    for at, job in game.market.unsold() {
      if not keep_to_themselves(game, kept + [job], offered) { continue }
      was = listed_cost(game, job.number) else continue
      rise = (listed_cost(handed_over, job.number) else panic("it still has a quote")) - was
      if shown.first_where(((number, _)) => number == job.number) is some((_, warned)) {
        expect warned == rise
        told += 1
      } else if rise > 0 {
        // Only a later job may go unnamed, and only when the line is full of worse news.
        expect at > 0 and shown.size == 3 and rise <= shown[2].1
      } else {
        spared += 1
      }
    }
  })

  expect told >= 100 and spared >= 100
}
