import server/scenarios { run_command }
import /src/main { with_game }
import /src/screens { prompt, welcome, your_route }
import /src/town { job_count }
import ./job_offer { job_offer }
import ./job_quote { next_job }
import /src/testing/games {
  Offset, Player, Turn, bid_of, bid_to_match, offerable, turns_in_first_towns,
}
import /src/testing/printed {
  amount_before, number_in, price_of, printed_miles, printed_tie_order, squeezed_lines, text_after,
}
import /src/testing/sessions {
  give_a_job, job_after, prompt_for, prompt_with_offer, reply_in_town, stuck_in_town_72,
}

// Returns the opening of an offer's bids, which comes before the blank line.
fn offer_in_town(seed: u64, earlier: Str, line: Str) -> List<Text> {
  reply_in_town(seed, earlier, line).cut_text("\n\n--- Job ").0.lines().map(each => "{each}")
}

// Checks what's printed when you look at the offer and when you make it, and returns the latter.
fn check_offer(turn: Turn) -> Text {
  Turn { before, sale, after: game, .. } = turn
  job = sale.job
  shown = job_offer(before, job.number)
  heading = shown.lines()[0]
  saving = number_in(text_after(shown, " you save "))
  fewer = printed_miles(your_route(before)) - printed_miles(shown)
  own = fewer * before.rates.you + amount_before(heading, " in fines")
  expect heading.contains("({fewer} fewer miles at ${before.rates.you}")
  expect not heading.contains(", $0 ")
  expect own == price_of(your_route(before), before) - price_of(shown, before)
  expect saving == own + amount_before(heading, " for holding up rivals")

  ties = printed_tie_order(next_job(before))
  lowest = Firm.all.filter(firm => sale.bids.of(firm) == sale.price).map(firm => firm.title)
  expect ties.first_where(title => lowest.has(title)) == sale.winner.title

  winner = ["You keep", "Ox takes over", "Swift takes over"][Int(sale.winner)]
  reason = if lowest.size > 1 { " by the tie order" } else { "" }
  var expected: List<Text> = ["{winner} job {job.number}{reason}."]
  gain = if sale.winner == :you { 0 } else { saving - sale.price }
  profit = number_in(text_after(your_route(before), "Your profit stands at ")) + gain
  expect number_in(text_after(your_route(game), "Your profit stands at ")) == profit
  if sale.winner != :you {
    change = if gain < 0 { "lose {dollars(-gain)}" } else { "make {dollars(gain)}" }
    expected.push("You {change} on it, so your profit stands at {dollars(profit)}.")
    held_up = price_of(your_route(game), game) - price_of(shown, game)
    if held_up > 0 {
      expected.push("Its new route holds you up, so it pays {dollars(held_up)} of your fines.")
    }
  }

  opened = offer_opening(before, game, sale)
  expect opened.lines()[1..].join("\n") == expected.join("\n")
  opened
}

test "the rivals' bids don't depend on yours, and matching the lower one is a tie" with scenarios {
  with_game(() => {
    opened = run_command("--seed 1", input: "pass").stdout.cut_text("You passed").1 else ""
    rivals = opened.lines()[0]
    lowest = rivals.split('$')
        .filter_map(part => part.split_in(ascii_set(",.")).first()?.to_int())
        .min()
      else panic("both rivals bid")
    for (bid, outcome) in [
      (lowest - 1, "You win job 1."),
      (lowest, "You win job 1 by the tie order."),
    ] {
      expect run_command("--seed 1", input: "{bid}").stdout
        .contains("You ${bid}{rivals}\n{outcome}\n")
    }

    expect not run_command("--seed 1", input: "{lowest + 1}").stdout.contains("You win")
  })
}

test "the tie order that's shown is the one that settles the tie" (
  seed: u64,
  offsets: [Offset; job_count],
) {
  var game = Game.new(seed), ranks = [(0, 1, "You"), (0, 2, "Ox"), (0, 3, "Swift")]
  for offset in offsets {
    shown = printed_tie_order(next_job(game))
    expect shown == ranks.sorted().map(rank => "{rank.2}")

    before = game
    sale = game.bid(max(bid_to_match(game) + offset, 0))
    lowest = Firm.all.filter(firm => sale.bids.of(firm) == sale.price).map(firm => firm.title)
    expect shown.first_where(title => lowest.has(title)) == sale.winner.title
    winner = ["You win", "Ox wins", "Swift wins"][Int(sale.winner)]
    reason = if lowest.size > 1 { " by the tie order" } else { "" }
    expect opening(before, game, sale).lines()[1] == "{winner} job {sale.job.number}{reason}."
    ranks[Int(sale.winner)].0 += 1
  }
}

test "your profit moves by your bid less the cost that you were shown, and by nothing else" (
  seed: u64,
  offsets: [Offset; job_count],
) {
  var game = Game.new(seed), profit = 0
  expect welcome(game).contains("costs you ${game.rates.you} a mile")
  for offset in offsets {
    before = game
    bid = max(bid_to_match(game) + offset, 0)
    gain = bid - number_in(text_after(next_job(game), "Your extra cost is "))
    sale = game.bid(bid)
    opened = opening(before, game, sale)
    expect text_after(opened, "The bids: ")
      == "You {dollars(bid)}, Ox {dollars(bid_of(sale.bids, :ox))}, Swift {dollars(bid_of(sale.bids, :swift))}."
    if sale.winner == :you {
      profit += gain
      expect number_in(text_after(opened, if gain < 0 { "You lose " } else { "You make " }))
        == gain.abs()
      expect number_in(text_after(opened, "your profit stands at ")) == profit
    }

    expect number_in(text_after(your_route(game), "Your profit stands at ")) == profit
  }
}

test "you're told when a rival pays for holding you up" {
  var told = 0
  for seed in 0..20 {
    var game = Game.new(u64(seed))
    while not game.is_over() {
      before = game
      sale = game.bid(if game.market.sales.size % 2 == 1 { 0 } else { none })
      if sale.winner == :you { continue }
      added = costs.fines(game.market.day, :you) - costs.fines(before.market.day, :you)
      expect opening(before, game, sale).contains("pays {dollars(added)} of your fines")
        == (added > 0)
      if added > 0 { told += 1 }
    }
  }

  expect told > 0
}

test "a rival takes over a job, and the one that's up for bids is shown afresh" with scenarios {
  with_game(() => {
    expect offer_in_town(4, "100\noffer 1\n", "offer 1 150") == [
      "The bids: You $150, Ox $132, Swift $101.",
      "Swift takes over job 1.",
      "You make $91 on it, so your profit stands at -$1.",
    ]

    expect job_after(4, "", "100").contains("Your extra cost is $120 (")
    shown = job_after(4, "100\n", "offer 1 150")
    expect shown.starts_with("--- Job 2 of 12 ---\n")
      and shown.contains("Your extra cost is $192 (")
    expect shown.ends_with("Tie order: You, Ox, Swift.\n" + prompt_for(2))
    for line in ["offer 1", "offer 1 150"] {
      expect reply_in_town(4, "100\noffer 1 150\n", line) == "Job 1 isn't yours.\n" + prompt_for(2)
    }
  })
}

test "an offered job still counts as yours in the tie order" with scenarios {
  with_game(() => {
    expect offer_in_town(4, "100\n", "OFFER 1 $101")[1]
      == "Swift takes over job 1 by the tie order."
  })
}

test "a job that you keep can't be offered again, and the game goes on as before" with scenarios {
  with_game(() => {
    expect offer_in_town(4, "100\n", "offer 1 100")
      == ["The bids: You $100, Ox $132, Swift $101.", "You keep job 1."]
    expect job_after(4, "100\n", "offer 1 100")
      == job_after(4, "", "100").replace(prompt_with_offer(2), prompt_for(2))

    kept = "100\noffer 1 100\n"
    for line in ["offer 1", "offer 1 500"] {
      expect reply_in_town(4, kept, line) == "Job 1 has been offered already.\n" + prompt_for(2)
    }

    expect reply_in_town(4, kept, "offer 2 50") == "Job 2 isn't yours.\n" + prompt_for(2)
    for line in ["offer", "offer 13", "offer 2 -5", "offer 1 pass", "offer 1 2 3"] {
      expect reply_in_town(4, kept, line) == give_a_job + prompt_for(2)
    }

    rest = "jobs\nquote 1\n" + "pass\n".repeat(11)
    expect reply_in_town(4, kept, rest) == reply_in_town(4, "100\n", rest).replace(" offer N,", "")
  })
}

test "a handover that spares a rival its fine credits you with it" with scenarios {
  with_game(() => {
    expect offer_in_town(30, "0\n0\npass\n", "offer 1 400") == [
      "The bids: You $400, Ox $114, Swift $139.",
      "Ox takes over job 1.",
      "You make $330 on it, so your profit stands at -$94.",
    ]

    expect reply_in_town(30, "0\n0\npass\noffer 1 400\n", "route swift")
      .contains("-11:54  unload 3 Chen       0\n")
  })
}

test "a rival whose cost is below $0 bids no less than $0" with scenarios {
  with_game(() => {
    expect offer_in_town(30, "0\n0\npass\n", "offer 2 0") == [
      "The bids: You $0, Ox $8, Swift $0.",
      "Swift takes over job 2 by the tie order.",
      "You make $298 on it, so your profit stands at -$126.",
    ]
  })
}

test "a taker that loads the job later pays for holding you up" with scenarios {
  with_game(() => {
    expect reply_in_town(18, "0\n0\npass\n", "offer 1").starts_with("Without job 1 you save $250 (")
    expect offer_in_town(18, "0\n0\npass\n", "offer 1 249") == [
      "The bids: You $249, Ox $243, Swift $307.",
      "Ox takes over job 1.",
      "You make $7 on it, so your profit stands at -$387.",
      "Its new route holds you up, so it pays $62 of your fines.",
    ]

    route = reply_in_town(18, "0\n0\npass\noffer 1 249\n", "route")
    expect route.lines()
      .any(line => line.contains("-13:46  unload 2 ") and line.ends_with("31 min late"))
  })
}

test "a taker that lowers your fines is credited with them, and you're told nothing"
    with scenarios {
  with_game(() => {
    expect offer_in_town(100, "0\n0\n0\n", "offer 1 1000") == [
      "The bids: You $1,000, Ox $192, Swift $199.",
      "Ox takes over job 1.",
      "You lose $30 on it, so your profit stands at -$530.",
    ]

    handed_over = "0\n0\n0\noffer 1 1000\n"
    expect reply_in_town(100, handed_over, "route")
      .contains("  14:04-14:12  unload 2 Baptiste       0\n")

    played = run_command("--seed 100", input: handed_over + "pass\n".repeat(9)).stdout
    lines = squeezed_lines(played)
    expect lines.has("Holdups -$26 $26 $0") and lines.has("Profit -$530 $186 $103")
  })
}

test "a rival that can't fit an offered job passes" with scenarios {
  with_game(() => {
    opened = offer_in_town(44, "pass\n0\npass\n", "offer 2 150")
    expect opened[0] == "The bids: You $150, Ox $134, Swift passed."
    expect opened[2].starts_with("You make $34 on it, ")
    expect offer_in_town(72, stuck_in_town_72, "offer 2 500")
      == ["The bids: You $500, Ox passed, Swift passed.", "You keep job 2."]
  })
}

test "an offer's saving is that of its printed route, and a handover brings you that less the bid" {
  var openings = ""
  player = Player { bid_chance: 0.4, offer_chance: 0.4, offers_close: true }
  for turn in turns_in_first_towns(100, player) {
    expect prompt(turn.before).contains("offer N") == not offerable(turn.before).is_empty()
    if turn.is_offer { openings += check_offer(turn) }
  }

  // Each of the rarer wordings was among those checked.
  for wording in ["You lose ", "You make ", "holds you up", " passed"] {
    expect openings.contains(wording)
  }

  expect openings.lines().any(line => line.starts_with("You keep") and line.ends_with("order."))
}
