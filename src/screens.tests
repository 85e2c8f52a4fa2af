import ./testing/games {
  Offset, Player, Turn, bid_of, bid_to_match, game_after, offerable, turns_in_first_towns,
}
import ./testing/printed {
  amount_before, number_in, price_of, printed_miles, printed_tie_order, text_after,
}

test "you're told when a rival pays for holding you up" {
  var told = 0
  for seed in 0..20 {
    var game = Game.new(u64(seed))
    while not game.is_over() {
      before = game
      sale = game.bid(if game.market.sales.size % 2 == 1 { 0 } else { none })
      if sale.winner == :you { continue }
      added = costs.fines(game.market.day, :you) - costs.fines(before.market.day, :you)
      expect opening(before, game, sale).contains("pays {dollars(added)} of your fines")
        == (added > 0)
      if added > 0 { told += 1 }
    }
  }

  expect told > 0
}

test "the tie order that's shown is the one that settles the tie" (
  seed: u64,
  offsets: [Offset; job_count],
) {
  var game = Game.new(seed), ranks = [(0, 1, "You"), (0, 2, "Ox"), (0, 3, "Swift")]
  for offset in offsets {
    shown = printed_tie_order(next_job(game))
    expect shown == ranks.sorted().map(rank => "{rank.2}")

    before = game
    sale = game.bid(max(bid_to_match(game) + offset, 0))
    lowest = Firm.all.filter(firm => sale.bids.of(firm) == sale.price).map(firm => firm.title)
    expect shown.first_where(title => lowest.has(title)) == sale.winner.title
    winner = ["You win", "Ox wins", "Swift wins"][Int(sale.winner)]
    reason = if lowest.size > 1 { " by the tie order" } else { "" }
    expect opening(before, game, sale).lines()[1] == "{winner} job {sale.job.number}{reason}."
    ranks[Int(sale.winner)].0 += 1
  }
}

test "your profit moves by your bid less the cost that you were shown, and by nothing else" (
  seed: u64,
  offsets: [Offset; job_count],
) {
  var game = Game.new(seed), profit = 0
  expect welcome(game).contains("costs you ${game.rates.you} a mile")
  for offset in offsets {
    before = game
    bid = max(bid_to_match(game) + offset, 0)
    gain = bid - number_in(text_after(next_job(game), "Your extra cost is "))
    sale = game.bid(bid)
    opened = opening(before, game, sale)
    expect text_after(opened, "The bids: ")
      == "You {dollars(bid)}, Ox {dollars(bid_of(sale.bids, :ox))}, Swift {dollars(bid_of(sale.bids, :swift))}."
    if sale.winner == :you {
      profit += gain
      expect number_in(text_after(opened, if gain < 0 { "You lose " } else { "You make " }))
        == gain.abs()
      expect number_in(text_after(opened, "your profit stands at ")) == profit
    }

    expect number_in(text_after(your_route(game), "Your profit stands at ")) == profit
  }
}

test "the map has the route that you'd get by winning, and leaves out the rivals' jobs" {
  var game = game_after(1, [none, 0])
  shown = map(game)
  _ = game.bid(0)
  expect shown.starts_with(street_map(game.market.day, :you, game.market.day.town.jobs[1..]))
  expect shown.contains("if you win job 3.")
}

// Checks what's printed when you look at the offer and when you make it, and returns the latter.
fn check_offer(turn: Turn) -> Text {
  Turn { before, sale, after: game, .. } = turn
  job = sale.job
  shown = job_offer(before, job.number)
  heading = shown.lines()[0]
  saving = number_in(text_after(shown, " you save "))
  fewer = printed_miles(your_route(before)) - printed_miles(shown)
  own = fewer * before.rates.you + amount_before(heading, " in fines")
  expect heading.contains("({fewer} fewer miles at ${before.rates.you}")
  expect not heading.contains(", $0 ")
  expect own == price_of(your_route(before), before) - price_of(shown, before)
  expect saving == own + amount_before(heading, " for holding up rivals")

  ties = printed_tie_order(next_job(before))
  lowest = Firm.all.filter(firm => sale.bids.of(firm) == sale.price).map(firm => firm.title)
  expect ties.first_where(title => lowest.has(title)) == sale.winner.title

  winner = ["You keep", "Ox takes over", "Swift takes over"][Int(sale.winner)]
  reason = if lowest.size > 1 { " by the tie order" } else { "" }
  var expected: List<Text> = ["{winner} job {job.number}{reason}."]
  gain = if sale.winner == :you { 0 } else { saving - sale.price }
  profit = number_in(text_after(your_route(before), "Your profit stands at ")) + gain
  expect number_in(text_after(your_route(game), "Your profit stands at ")) == profit
  if sale.winner != :you {
    change = if gain < 0 { "lose {dollars(-gain)}" } else { "make {dollars(gain)}" }
    expected.push("You {change} on it, so your profit stands at {dollars(profit)}.")
    held_up = price_of(your_route(game), game) - price_of(shown, game)
    if held_up > 0 {
      expected.push("Its new route holds you up, so it pays {dollars(held_up)} of your fines.")
    }
  }

  opened = offer_opening(before, game, sale)
  expect opened.lines()[1..].join("\n") == expected.join("\n")
  opened
}

test "an offer's saving is that of its printed route, and a handover brings you that less the bid" {
  var openings = ""
  player = Player { bid_chance: 0.4, offer_chance: 0.4, offers_close: true }
  for turn in turns_in_first_towns(100, player) {
    expect prompt(turn.before).contains("offer N") == not offerable(turn.before).is_empty()
    if turn.is_offer { openings += check_offer(turn) }
  }

  // Each of the rarer wordings was among those checked.
  for wording in ["You lose ", "You make ", "holds you up", " passed"] {
    expect openings.contains(wording)
  }

  expect openings.lines().any(line => line.starts_with("You keep") and line.ends_with("order."))
}
