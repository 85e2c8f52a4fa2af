import ./testing/games {
  Offset, Player, Turn, bid_of, bid_to_match, game_after, offerable, turns_in_first_towns,
}
import ./testing/pricing { bill, model_cost }
import ./testing/printed {
  amount_before, charge_for_holdups, listed_cost, minutes_in, number_in, price_of, printed_miles,
  printed_tie_order, text_after,
}
import ./testing/towns { day_of, holdup_town }

test "the route that's shown with a quote is the one that you get by winning" (
  seed: u64,
  wins: [Bool; job_count],
) {
  var game = Game.new(seed)
  for should_win in wins {
    before = game
    shown = next_job(game)
    sale = game.bid(if should_win { 0 } else { none })
    if sale.winner != :you { continue }
    cost = before.profit(:you) - game.profit(:you)
    added = printed_miles(your_route(game)) - printed_miles(your_route(before))
    expect shown.contains("Your extra cost is {dollars(cost)} ({added} more miles at ")
    expect shown.contains(timetable(game.market.day, :you, sale.job))
  }
}

test "a cheapened cost comes with its route, and is what you're quoted after winning" {
  var game = Game.new(1)
  best = falls(game.market, :you, game.rates.you)[0]
  expect next_job(game).contains("cheapen job {best.job.number} by {dollars(best.fall())}")
  supposed = job_quote(game, best.job.number).cut_text("Suppose that you win job 1 first.\n").1
    else panic("the cheapened cost is shown")
  _ = game.bid(0)
  expect job_quote(game, best.job.number).contains(supposed)
}

test "a job that's sold, or waits for an unsold one, has no quote" {
  var game = Game.new(1)
  expect job_quote(game, 12).ends_with("""
    Abbott must leave H6 first (job 1, not sold yet).
    There's no quote until someone is hired to empty that home.

    """)
  _ = game.bid(5)
  expect job_quote(game, 1) == "Job 1 went to you for $5.\n"
  expect job_quote(game, 12).contains("(job 1, won by you).\nYour extra cost is ")
}

test "you're told when a rival pays for holding you up" {
  var told = 0
  for seed in 0..20 {
    var game = Game.new(u64(seed))
    while not game.is_over() {
      before = game
      sale = game.bid(if game.market.sales.size % 2 == 1 { 0 } else { none })
      if sale.winner == :you { continue }
      added = costs.fines(game.market.day, :you) - costs.fines(before.market.day, :you)
      expect opening(before, game, sale).contains("pays {dollars(added)} of your fines")
        == (added > 0)
      if added > 0 { told += 1 }
    }
  }

  expect told > 0
}

test "the gossip line gives each rival's cost at the guessed rate, and not at its real one" {
  var game = Game.new(1)
  expect (game.next_quote(:ox).cost(), game.next_quote(:swift).cost()) == (18 * 8, 18 * 9)
  expect next_job(game).contains("Gossip says it would cost Ox about $180 and Swift about $180.")

  // Ox loses with $152 for 18 miles, which brings its guessed rate down to $9.
  _ = game.bid(none)
  expect (game.next_quote(:ox).extra_miles, game.next_quote(:swift).extra_miles) == (14, 14)
  expect next_job(game).contains("Gossip says it would cost Ox about $126 and Swift about $140.")
}

test "the tie order that's shown is the one that settles the tie" (
  seed: u64,
  offsets: [Offset; job_count],
) {
  var game = Game.new(seed), ranks = [(0, 1, "You"), (0, 2, "Ox"), (0, 3, "Swift")]
  for offset in offsets {
    shown = printed_tie_order(next_job(game))
    expect shown == ranks.sorted().map(rank => "{rank.2}")

    before = game
    sale = game.bid(max(bid_to_match(game) + offset, 0))
    lowest = Firm.all.filter(firm => sale.bids.of(firm) == sale.price).map(firm => firm.title)
    expect shown.first_where(title => lowest.has(title)) == sale.winner.title
    winner = ["You win", "Ox wins", "Swift wins"][Int(sale.winner)]
    reason = if lowest.size > 1 { " by the tie order" } else { "" }
    expect opening(before, game, sale).lines()[1] == "{winner} job {sale.job.number}{reason}."
    ranks[Int(sale.winner)].0 += 1
  }
}

test "your profit moves by your bid less the cost that you were shown, and by nothing else" (
  seed: u64,
  offsets: [Offset; job_count],
) {
  var game = Game.new(seed), profit = 0
  expect welcome(game).contains("costs you ${game.rates.you} a mile")
  for offset in offsets {
    before = game
    bid = max(bid_to_match(game) + offset, 0)
    gain = bid - number_in(text_after(next_job(game), "Your extra cost is "))
    sale = game.bid(bid)
    opened = opening(before, game, sale)
    expect text_after(opened, "The bids: ")
      == "You {dollars(bid)}, Ox {dollars(bid_of(sale.bids, :ox))}, Swift {dollars(bid_of(sale.bids, :swift))}."
    if sale.winner == :you {
      profit += gain
      expect number_in(text_after(opened, if gain < 0 { "You lose " } else { "You make " }))
        == gain.abs()
      expect number_in(text_after(opened, "your profit stands at ")) == profit
    }

    expect number_in(text_after(your_route(game), "Your profit stands at ")) == profit
  }
}

test "the map has the route that you'd get by winning, and leaves out the rivals' jobs" {
  var game = game_after(1, [none, 0])
  shown = map(game)
  _ = game.bid(0)
  expect shown.starts_with(street_map(game.market.day, :you, game.market.day.town.jobs[1..]))
  expect shown.contains("if you win job 3.")
}

test "the falls that are shown are the three largest that winning brings to the job list" (
  seed: u64,
) {
  var game = Game.new(seed)
  before = game
  shown = next_job(game).cut_text("Winning it would cheapen ").1.map(rest => rest.lines()[0])
  if game.bid(0).winner != :you { return }

  var changes = List<(Int, Int)>()
  for number in 2..=job_count {
    was = listed_cost(before, number) else continue
    now = listed_cost(game, number) else panic("a job that had a quote still has one")
    if now < was { changes.push((now - was, number)) }
  }

  best = changes.sorted().first_items(3).map(((change, number)) => "job {number} by ${-change}")
  expect (shown else ".") == best.join(", ") + "."
}

test "a quote's own fines and its rivals' are shown apart" {
  town = holdup_town(is_detour: true)
  found = quote(day_of(town, "+1 -1", "+2 -2"), :you, 9, town.jobs[2]) else panic("this job fits")
  expect priced_route(found, town.jobs[2]).lines()[0]
    == "Your extra cost is $54 (2 more miles at $9, $4 in fines, $32 for holding up rivals), by this route:"
}

// Returns the stops of a printed route, such as "load 2".
fn printed_stops(text: Str) -> List<Text> {
  text.lines().filter_map(line => match line.trim_prefix("*").words().list() {
    [_, _, _, work, number, ..] if work is "load" | "unload" => some("{work} {number}")
    else => none
  })
}

test "of equally cheap routes, a quote loads earliest, and then unloads earliest" {
  cases: List<(u64, Int, List<Text>, Text)> = [
    (0, 72, ["load 2", "load 1", "unload 2", "unload 1"], "+1 +2 -2 -1"),
    (20, 66, ["load 2", "unload 2", "load 1", "unload 1"], "+2 +1 -2 -1"),
  ]

  for (seed, cost, stops, other_route) in cases {
    game = game_after(seed, [0])
    shown = job_quote(game, 2)
    expect shown.contains("Your extra cost is ${cost} (") and printed_stops(shown) == stops

    // The other route really is as cheap.
    day = game.market.day
    rate = game.rates.you
    expect bill(day_of(day.town, other_route), :you, rate) - bill(day, :you, rate) == cost
  }
}

test "a job is described with its terms, and with the firm that empties its new home" {
  game = game_after(1, [none])
  expect job_quote(game, 1) == "Job 1 went to Swift for $127.\n"
  expect job_quote(game, 12).starts_with("""
    Levy: 2 rooms from F4 to H6, between 09:30 and 12:15.
    Abbott must leave H6 first (job 1, won by Swift).

    """)
}

// Returns the holdup lines of a printed quote, which have to come straight after its timetable.
fn holdup_lines(shown: Str) -> List<Text> {
  lines = shown.lines().map(line => "{line}")
  home = lines.find_where(line => line.ends_with(" home")) else panic("there's a timetable")
  found = lines.filter(line => line.starts_with("It holds up"))
  expect lines[home + 1..].first_items(found.size) == found
  found
}

test "a quote names each rival's job whose fine it raises" {
  cases: List<(u64, Int, Int, List<Text>)> = [
    // Ox's job 2 is delayed too, but is still on time.
    (18, 3, 182, ["It holds up Ox: job 3 ends at 14:34 instead of 14:12, adding $38 in fines."]),
    (
      47,
      5,
      136,
      [
        "It holds up Ox: job 6 ends at 14:28 instead of 14:22, adding $12 in fines.",
        "It holds up Ox: job 4 ends at 15:08 instead of 15:02, adding $12 in fines.",
        "It holds up Swift: job 5 ends at 14:52 instead of 14:46, adding $12 in fines.",
      ],
    ),
    (
      132,
      3,
      250,
      [
        "It holds up Swift: job 2 ends at 13:30 instead of 11:58, adding $120 in fines.",
        "It holds up Swift: job 4 ends at 14:50 instead of 13:18, adding $10 in fines.",
      ],
    ),
  ]

  for (seed, passes, cost, lines) in cases {
    game = game_after(seed, [some(0)] + List.filled(passes, none))
    for shown in [next_job(game), job_quote(game, passes + 2)] {
      expect shown.contains("Your extra cost is ${cost} (") and holdup_lines(shown) == lines
    }
  }
}

test "a quote that supposes a win compares its holdups with the day after that win" {
  shown = job_quote(game_after(132, [0, none, none, none]), 12)
  (now, some(supposed)) =
    shown.cut_text("Suppose that you win job 5 first.\n") else panic("the cheapened cost is shown")
  expect now.contains("Your extra cost is $192 (") and holdup_lines(now).is_empty()
  expect supposed.starts_with("Your extra cost is $184 (")
  expect holdup_lines(supposed) == [
    "It holds up Swift: job 2 ends at 13:34 instead of 13:30, adding $8 in fines.",
    "It holds up Swift: job 4 ends at 14:54 instead of 14:50, adding $8 in fines.",
  ]
}

// Reads each job's number and the end of its unloading from a rival's printed route.
fn unloadings(game: Game, rival: Firm) -> List<(Int, Text)> {
  show(game, :route(rival)).lines().filter_map(line => match line.words().list() {
    [_, _, time, "unload", number, ..] => some((number_in(number), "{time[6..]}"))
    else => none
  })
}

// Works out the holdup lines as a player would, from the rivals' routes before and after a win.
fn holdups_between(before: Game, after: Game) -> List<Text> {
  var lines = List<Text>()
  for rival in [Firm.ox, Firm.swift] {
    for at, (number, ends) in unloadings(after, rival) {
      ended = unloadings(before, rival)[at].1
      due = after.market.day.town.jobs[number - 1].due
      added = 2 * (minutes_in(ends) - max(minutes_in(ended), due))
      if added <= 0 { continue }
      lines.push(
        "It holds up {rival.title}: job {number} ends at {ends} instead of {ended}, adding {dollars(added)} in fines."
      )
    }
  }

  lines
}

// Checks the holdup lines of each job as it's auctioned, and of the last job's quotes. Returns how
// many were checked against the rivals' routes.
fn check_holdups(seed: u64, wins: [Bool]) -> Int {
  var game = Game.new(seed), checked = 0
  for should_win in wins {
    last_quotes = job_quote(game, job_count).split_text("Suppose").map(part => "{part}")
    for shown in [next_job(game)] + last_quotes {
      if shown.contains("There's no quote") { continue }
      added = holdup_lines(shown).map(line => number_in(text_after(line, "adding ")))
      expect added.all(fine => fine > 0) and added.sum() == charge_for_holdups(shown)
    }

    var won = copy game
    if won.bid(0).winner == :you {
      lines = holdups_between(game, won)
      expect holdup_lines(next_job(game)) == lines
      checked += lines.size
    }

    _ = game.bid(if should_win { 0 } else { none })
  }

  checked
}

test "the holdup lines add up to the charge, and agree with the rivals' routes" (
  seed: u64,
  wins: [Bool; job_count],
) {
  _ = check_holdups(seed, wins)
}

// Few random games have a holdup, so this makes sure that some are checked.
test "the holdup lines are right in the first towns" {
  wins = List.filled_by(job_count, at => at % 3 == 0)
  expect List.filled_by(60, seed => check_holdups(u64(seed), wins)).sum() >= 10
}

// Checks what's printed when you look at the offer and when you make it, and returns the latter.
fn check_offer(turn: Turn) -> Text {
  Turn { before, sale, after: game, .. } = turn
  job = sale.job
  shown = job_offer(before, job.number)
  heading = shown.lines()[0]
  saving = number_in(text_after(shown, " you save "))
  fewer = printed_miles(your_route(before)) - printed_miles(shown)
  own = fewer * before.rates.you + amount_before(heading, " in fines")
  expect heading.contains("({fewer} fewer miles at ${before.rates.you}")
  expect not heading.contains(", $0 ")
  expect own == price_of(your_route(before), before) - price_of(shown, before)
  expect saving == own + amount_before(heading, " for holding up rivals")

  ties = printed_tie_order(next_job(before))
  lowest = Firm.all.filter(firm => sale.bids.of(firm) == sale.price).map(firm => firm.title)
  expect ties.first_where(title => lowest.has(title)) == sale.winner.title

  winner = ["You keep", "Ox takes over", "Swift takes over"][Int(sale.winner)]
  reason = if lowest.size > 1 { " by the tie order" } else { "" }
  var expected: List<Text> = ["{winner} job {job.number}{reason}."]
  gain = if sale.winner == :you { 0 } else { saving - sale.price }
  profit = number_in(text_after(your_route(before), "Your profit stands at ")) + gain
  expect number_in(text_after(your_route(game), "Your profit stands at ")) == profit
  if sale.winner != :you {
    change = if gain < 0 { "lose {dollars(-gain)}" } else { "make {dollars(gain)}" }
    expected.push("You {change} on it, so your profit stands at {dollars(profit)}.")
    held_up = price_of(your_route(game), game) - price_of(shown, game)
    if held_up > 0 {
      expected.push("Its new route holds you up, so it pays {dollars(held_up)} of your fines.")
    }
  }

  opened = offer_opening(before, game, sale)
  expect opened.lines()[1..].join("\n") == expected.join("\n")
  opened
}

test "an offer's saving is that of its printed route, and a handover brings you that less the bid" {
  var openings = ""
  player = Player { bid_chance: 0.4, offer_chance: 0.4, offers_close: true }
  for turn in turns_in_first_towns(100, player) {
    expect prompt(turn.before).contains("offer N") == not offerable(turn.before).is_empty()
    if turn.is_offer { openings += check_offer(turn) }
  }

  // Each of the rarer wordings was among those checked.
  for wording in ["You lose ", "You make ", "holds you up", " passed"] {
    expect openings.contains(wording)
  }

  expect openings.lines().any(line => line.starts_with("You keep") and line.ends_with("order."))
}

// Reads the jobs that an offer warns of, each with its rise. The line has to follow the timetable.
fn warnings(game: Game, offered: Job) -> List<(Int, Int)> {
  lines = job_offer(game, offered.number).lines()
  between = lines[1 + timetable(game.preview_offer(offered).day, :you).lines().size..lines.size - 2]
  if between.is_empty() { return [] }
  expect between.size == 1
  text_after(between[0], "Handing it over would add about ")
    .split_text(", ")
    .map(part => (number_in(text_after(part, " for job ")), number_in(part)))
}

// Works out which jobs an offer should warn of, each with its rise.
fn model_warnings(game: Game, offered: Job) -> List<(Int, Int)> {
  supposed = game.preview_offer(offered).day
  rate = game.rates.you
  var up = List<(Int, Int)>(), others = List<(Int, Int)>()
  for at, job in game.market.unsold() {
    now = model_cost(game.market.day, job, :you, rate) else continue
    later = model_cost(supposed, job, :you, rate, supposed.supposed) else panic("it still fits")
    if later <= now { continue }
    if at == 0 {
      up.push((job.number, later - now))
    } else {
      others.push((job.number, later - now))
    }
  }

  copy (up + others.sorted_by(((number, rise)) => (-rise, number))).first_items(3)
}

// Plays the first towns at random, and at each prompt, looks at each job that you may offer.
fn look_at_offers(towns: Int, look: fn(Game, Job)) {
  for turn in turns_in_first_towns(towns, Player { bid_chance: 0.4, offer_chance: 0.1 }) {
    for job in offerable(turn.before) { look(turn.before, job) }
  }
}

test "an offer warns of the same rises as a plain model" {
  var by_size = [0, 0, 0, 0], moving_in = 0, ties = 0
  look_at_offers(60, (game, offered) => {
    shown = warnings(game, offered)
    expect shown == model_warnings(game, offered)
    by_size[shown.size] += 1
    moving_in += shown.count(((number, _)) => game.market.job(number).to == offered.from)
    if shown.size == 3 and shown[1].1 == shown[2].1 { ties += 1 }
  })

  // Those checked had every length, equal rises, and jobs that move into the offered job's home.
  expect by_size.all(seen => seen >= 20) and ties >= 10 and moving_in >= 10
}

// Whether none of these jobs shares a home with the offered job or with a rival's. Then no taker
// can hold them up, or be held up by them.
fn keep_to_themselves(game: Game, jobs: [Job], offered: Job) -> Bool {
  game.market.sales.all(sale => {
    theirs = sale.job
    (theirs != offered and game.market.mover(theirs) == :you)
      or jobs.all(job => job.to != theirs.from and job.from != theirs.to)
  })
}

// This compares the warning with what really happens, and knows nothing of how it's worked out.
test "where the taker's timing can't matter, a handover brings just the rises that you were told of" {
  var told = 0, spared = 0
  look_at_offers(100, (game, offered) => {
    var handed_over = copy game
    if handed_over.offer(offered, Int.max_value()).winner == :you { return }
    kept = handed_over.market.day.route(:you).map(stop => stop.job)
    shown = warnings(game, offered)
    for at, job in game.market.unsold() {
      if not keep_to_themselves(game, kept + [job], offered) { continue }
      was = listed_cost(game, job.number) else continue
      rise = (listed_cost(handed_over, job.number) else panic("it still has a quote")) - was
      if shown.first_where(((number, _)) => number == job.number) is some((_, warned)) {
        expect warned == rise
        told += 1
      } else if rise > 0 {
        // Only a later job may go unnamed, and only when the line is full of worse news.
        expect at > 0 and shown.size == 3 and rise <= shown[2].1
      } else {
        spared += 1
      }
    }
  })

  expect told >= 100 and spared >= 100
}
