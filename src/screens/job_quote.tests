import /src/screens { show, your_route }
import /src/testing/games { game_after }
import /src/testing/pricing { bill }
import /src/testing/printed {
  charge_for_holdups, listed_cost, minutes_in, number_in, printed_miles, text_after,
}
import /src/testing/towns { day_of, holdup_town }

// Returns the stops of a printed route, such as "load 2".
fn printed_stops(text: Str) -> List<Text> {
  text.lines().filter_map(line => match line.trim_prefix("*").words().list() {
    [_, _, _, work, number, ..] if work is "load" | "unload" => some("{work} {number}")
    else => none
  })
}

// Returns the holdup lines of a printed quote, which have to come straight after its timetable.
fn holdup_lines(shown: Str) -> List<Text> {
  lines = shown.lines().map(line => "{line}")
  home = lines.find_where(line => line.ends_with(" home")) else panic("there's a timetable")
  found = lines.filter(line => line.starts_with("It holds up"))
  expect lines[home + 1..].first_items(found.size) == found
  found
}

// Reads each job's number and the end of its unloading from a rival's printed route.
fn unloadings(game: Game, rival: Firm) -> List<(Int, Text)> {
  show(game, :route(rival)).lines().filter_map(line => match line.words().list() {
    [_, _, time, "unload", number, ..] => some((number_in(number), "{time[6..]}"))
    else => none
  })
}

// Works out the holdup lines as a player would, from the rivals' routes before and after a win.
fn holdups_between(before: Game, after: Game) -> List<Text> {
  var lines = List<Text>()
  for rival in [Firm.ox, Firm.swift] {
    for at, (number, ends) in unloadings(after, rival) {
      ended = unloadings(before, rival)[at].1
      due = after.market.day.town.jobs[number - 1].due
      added = 2 * (minutes_in(ends) - max(minutes_in(ended), due))
      if added <= 0 { continue }
      lines.push(
        "It holds up {rival.title}: job {number} ends at {ends} instead of {ended}, adding {dollars(added)} in fines."
      )
    }
  }

  lines
}

// Checks the holdup lines of each job as it's auctioned, and of the last job's quotes. Returns how
// many were checked against the rivals' routes.
fn check_holdups(seed: u64, wins: [Bool]) -> Int {
  var game = Game.new(seed), checked = 0
  for should_win in wins {
    last_quotes = job_quote(game, job_count).split_text("Suppose").map(part => "{part}")
    for shown in [next_job(game)] + last_quotes {
      if shown.contains("There's no quote") { continue }
      added = holdup_lines(shown).map(line => number_in(text_after(line, "adding ")))
      expect added.all(fine => fine > 0) and added.sum() == charge_for_holdups(shown)
    }

    var won = copy game
    if won.bid(0).winner == :you {
      lines = holdups_between(game, won)
      expect holdup_lines(next_job(game)) == lines
      checked += lines.size
    }

    _ = game.bid(if should_win { 0 } else { none })
  }

  checked
}

test "a job is described with its terms, and with the firm that empties its new home" {
  game = game_after(1, [none])
  expect job_quote(game, 1) == "Job 1 went to Swift for $127.\n"
  expect job_quote(game, 12).starts_with("""
    Levy: 2 rooms from F4 to H6, between 09:30 and 12:15.
    Abbott must leave H6 first (job 1, won by Swift).

    """)
}

test "a job that's sold, or waits for an unsold one, has no quote" {
  var game = Game.new(1)
  expect job_quote(game, 12).ends_with("""
    Abbott must leave H6 first (job 1, not sold yet).
    There's no quote until someone is hired to empty that home.

    """)
  _ = game.bid(5)
  expect job_quote(game, 1) == "Job 1 went to you for $5.\n"
  expect job_quote(game, 12).contains("(job 1, won by you).\nYour extra cost is ")
}

test "the route that's shown with a quote is the one that you get by winning" (
  seed: u64,
  wins: [Bool; job_count],
) {
  var game = Game.new(seed)
  for should_win in wins {
    before = game
    shown = next_job(game)
    sale = game.bid(if should_win { 0 } else { none })
    if sale.winner != :you { continue }
    cost = before.profit(:you) - game.profit(:you)
    added = printed_miles(your_route(game)) - printed_miles(your_route(before))
    expect shown.contains("Your extra cost is {dollars(cost)} ({added} more miles at ")
    expect shown.contains(timetable(game.market.day, :you, sale.job))
  }
}

test "a quote's own fines and its rivals' are shown apart" {
  town = holdup_town(is_detour: true)
  found = quote(day_of(town, "+1 -1", "+2 -2"), :you, 9, town.jobs[2]) else panic("this job fits")
  expect priced_route(found, town.jobs[2]).lines()[0]
    == "Your extra cost is $54 (2 more miles at $9, $4 in fines, $32 for holding up rivals), by this route:"
}

test "of equally cheap routes, a quote loads earliest, and then unloads earliest" {
  cases: List<(u64, Int, List<Text>, Text)> = [
    (0, 72, ["load 2", "load 1", "unload 2", "unload 1"], "+1 +2 -2 -1"),
    (20, 66, ["load 2", "unload 2", "load 1", "unload 1"], "+2 +1 -2 -1"),
  ]

  for (seed, cost, stops, other_route) in cases {
    game = game_after(seed, [0])
    shown = job_quote(game, 2)
    expect shown.contains("Your extra cost is ${cost} (") and printed_stops(shown) == stops

    // The other route really is as cheap.
    day = game.market.day
    rate = game.rates.you
    expect bill(day_of(day.town, other_route), :you, rate) - bill(day, :you, rate) == cost
  }
}

test "the gossip line gives each rival's cost at the guessed rate, and not at its real one" {
  var game = Game.new(1)
  expect (game.next_quote(:ox).cost(), game.next_quote(:swift).cost()) == (18 * 8, 18 * 9)
  expect next_job(game).contains("Gossip says it would cost Ox about $180 and Swift about $180.")

  // Ox loses with $152 for 18 miles, which brings its guessed rate down to $9.
  _ = game.bid(none)
  expect (game.next_quote(:ox).extra_miles, game.next_quote(:swift).extra_miles) == (14, 14)
  expect next_job(game).contains("Gossip says it would cost Ox about $126 and Swift about $140.")
}

test "a cheapened cost comes with its route, and is what you're quoted after winning" {
  var game = Game.new(1)
  best = falls(game.market, :you, game.rates.you)[0]
  expect next_job(game).contains("cheapen job {best.job.number} by {dollars(best.fall())}")
  supposed = job_quote(game, best.job.number).cut_text("Suppose that you win job 1 first.\n").1
    else panic("the cheapened cost is shown")
  _ = game.bid(0)
  expect job_quote(game, best.job.number).contains(supposed)
}

test "the falls that are shown are the three largest that winning brings to the job list" (
  seed: u64,
) {
  var game = Game.new(seed)
  before = game
  shown = next_job(game).cut_text("Winning it would cheapen ").1.map(rest => rest.lines()[0])
  if game.bid(0).winner != :you { return }

  var changes = List<(Int, Int)>()
  for number in 2..=job_count {
    was = listed_cost(before, number) else continue
    now = listed_cost(game, number) else panic("a job that had a quote still has one")
    if now < was { changes.push((now - was, number)) }
  }

  best = changes.sorted().first_items(3).map(((change, number)) => "job {number} by ${-change}")
  expect (shown else ".") == best.join(", ") + "."
}

test "a quote names each rival's job whose fine it raises" {
  cases: List<(u64, Int, Int, List<Text>)> = [
    // Ox's job 2 is delayed too, but is still on time.
    (18, 3, 182, ["It holds up Ox: job 3 ends at 14:34 instead of 14:12, adding $38 in fines."]),
    (
      47,
      5,
      136,
      [
        "It holds up Ox: job 6 ends at 14:28 instead of 14:22, adding $12 in fines.",
        "It holds up Ox: job 4 ends at 15:08 instead of 15:02, adding $12 in fines.",
        "It holds up Swift: job 5 ends at 14:52 instead of 14:46, adding $12 in fines.",
      ],
    ),
    (
      132,
      3,
      250,
      [
        "It holds up Swift: job 2 ends at 13:30 instead of 11:58, adding $120 in fines.",
        "It holds up Swift: job 4 ends at 14:50 instead of 13:18, adding $10 in fines.",
      ],
    ),
  ]

  for (seed, passes, cost, lines) in cases {
    game = game_after(seed, [some(0)] + List.filled(passes, none))
    for shown in [next_job(game), job_quote(game, passes + 2)] {
      expect shown.contains("Your extra cost is ${cost} (") and holdup_lines(shown) == lines
    }
  }
}

test "a quote that supposes a win compares its holdups with the day after that win" {
  shown = job_quote(game_after(132, [0, none, none, none]), 12)
  (now, some(supposed)) =
    shown.cut_text("Suppose that you win job 5 first.\n") else panic("the cheapened cost is shown")
  expect now.contains("Your extra cost is $192 (") and holdup_lines(now).is_empty()
  expect supposed.starts_with("Your extra cost is $184 (")
  expect holdup_lines(supposed) == [
    "It holds up Swift: job 2 ends at 13:34 instead of 13:30, adding $8 in fines.",
    "It holds up Swift: job 4 ends at 14:54 instead of 14:50, adding $8 in fines.",
  ]
}

test "the holdup lines add up to the charge, and agree with the rivals' routes" (
  seed: u64,
  wins: [Bool; job_count],
) {
  _ = check_holdups(seed, wins)
}

// Few random games have a holdup, so this makes sure that some are checked.
test "the holdup lines are right in the first towns" {
  wins = List.filled_by(job_count, at => at % 3 == 0)
  expect List.filled_by(60, seed => check_holdups(u64(seed), wins)).sum() >= 10
}
