import server/scenarios
import /src/main { with_game }
import /src/testing/games { Player, offerable, turns_in_first_towns }
import /src/testing/pricing { model_cost }
import /src/testing/printed { listed_cost, number_in, text_after }
import /src/testing/sessions {
  job_after, prompt_for, prompt_with_offer, reply_in_town, stuck_in_town_72,
}

// Returns what follows "Handing it over would add about" in an offer, if it has that line.
fn warning_in_town(seed: u64, earlier: Str, line: Str) -> Text? {
  reply_in_town(seed, earlier, line)
    .cut_text("\nHanding it over would add about ").1
    .map(rest => "{rest.lines()[0]}")
}

// Reads the jobs that an offer warns of, each with its rise. The line has to follow the timetable.
fn warnings(game: Game, offered: Job) -> List<(Int, Int)> {
  lines = job_offer(game, offered.number).lines()
  between = lines[1 + timetable(game.preview_offer(offered).day, :you).lines().size..lines.size - 2]
  if between.is_empty() { return [] }
  expect between.size == 1
  text_after(between[0], "Handing it over would add about ")
    .split_text(", ")
    .map(part => (number_in(text_after(part, " for job ")), number_in(part)))
}

// Works out which jobs an offer should warn of, each with its rise.
fn model_warnings(game: Game, offered: Job) -> List<(Int, Int)> {
  supposed = game.preview_offer(offered).day
  rate = game.rates.you
  var up = List<(Int, Int)>(), others = List<(Int, Int)>()
  for at, job in game.market.unsold() {
    now = model_cost(game.market.day, job, :you, rate) else continue
    later = model_cost(supposed, job, :you, rate, supposed.supposed) else panic("it still fits")
    if later <= now { continue }
    if at == 0 {
      up.push((job.number, later - now))
    } else {
      others.push((job.number, later - now))
    }
  }

  copy (up + others.sorted_by(((number, rise)) => (-rise, number))).first_items(3)
}

// Plays the first towns at random, and at each prompt, looks at each job that you may offer.
fn look_at_offers(towns: Int, look: fn(Game, Job)) {
  for turn in turns_in_first_towns(towns, Player { bid_chance: 0.4, offer_chance: 0.1 }) {
    for job in offerable(turn.before) { look(turn.before, job) }
  }
}

// Whether none of these jobs shares a home with the offered job or with a rival's. Then no taker
// can hold them up, or be held up by them.
fn keep_to_themselves(game: Game, jobs: [Job], offered: Job) -> Bool {
  game.market.sales.all(sale => {
    theirs = sale.job
    (theirs != offered and game.market.mover(theirs) == :you)
      or jobs.all(job => job.to != theirs.from and job.from != theirs.to)
  })
}

test "looking at an offer shows the saving, the route and the gossip" with scenarios {
  with_game(() => {
    expect reply_in_town(4, "", "100").ends_with(prompt_with_offer(2))
    expect reply_in_town(4, "100\n", "offer 1") == """
      Without job 1 you save $192 (16 fewer miles at $12), by this route:
      The wagon stays in its yard at E5.
      Handing it over would add about $72 to your cost for job 2, $96 for job 5, $96 for job 7.
      Gossip says it would cost Ox about $126.
      Gossip says it would cost Swift about $66.
      {prompt_with_offer(2)}
      """
    expect reply_in_town(4, "100\n", "offer 2") == "Job 2 isn't yours.\n" + prompt_with_offer(2)
    expect reply_in_town(4, "pass\n", "offer 1") == "Job 1 isn't yours.\n" + prompt_for(2)
  })
}

test "a saving has every fine that falls, with the old home emptied as planned" with scenarios {
  with_game(() => {
    expect reply_in_town(30, "0\n0\npass\n", "offer 1") == """
      Without job 1 you save $444 (10 fewer miles at $9, $154 in fines, $200 for holding up rivals), by this route:
         Miles  To  Time         Work               Aboard
             5  I4  09:00-09:20  load 2 Baptiste         5
             9  C1  12:50-13:10  unload 2 Baptiste       0  waits 174 min at the door
             6  E5  13:34        home
      Gossip says it would cost Ox about $88.
      Gossip says it would cost Swift about $108.
      {prompt_with_offer(4)}
      """
  })
}

test "the gossip's cost is below $0 for a rival that would empty a home sooner" with scenarios {
  with_game(() => {
    shown = reply_in_town(30, "0\n0\npass\n", "offer 2")
    expect shown.starts_with(
      "Without job 2 you save $298 (16 fewer miles at $9, $154 in fines), by"
    )
    expect shown.ends_with("""
      Gossip says it would cost Ox about -$2.
      Gossip says it would cost Swift about -$92.
      {prompt_with_offer(4)}
      """)
  })
}

test "you're told which rivals can't fit an offered job" with scenarios {
  with_game(() => {
    expect reply_in_town(44, "pass\n0\npass\n", "offer 2").ends_with(
      "Gossip says it would cost Ox about $88.\nSwift can't fit it.\n" + prompt_with_offer(4)
    )
    expect reply_in_town(72, stuck_in_town_72, "offer 2")
      .ends_with("at E5.\nOx can't fit it.\nSwift can't fit it.\n" + prompt_with_offer(8))
  })
}

test "a game goes the same however often you look at an offer" with scenarios {
  with_game(() => {
    rest = "offer 1 150\n0\njobs\n" + "90\n".repeat(10)
    plain = reply_in_town(4, "100\n", rest)
    expect plain.contains("=== MOVING DAY")
    expect reply_in_town(4, "100\noffer 1\noffer 1\n", rest) == plain
  })
}

test "looking at an offer warns you of the jobs that a handover would make dearer" with scenarios {
  with_game(() => {
    expect reply_in_town(2617, "0\n", "offer 1") == """
      Without job 1 you save $288 (24 fewer miles at $12), by this route:
      The wagon stays in its yard at E5.
      Handing it over would add about $216 to your cost for job 2, $168 for job 4, $144 for job 8.
      Gossip says it would cost Ox about $240.
      Gossip says it would cost Swift about $240.
      {prompt_with_offer(2)}
      """
  })
}

test "a warning names up to three jobs, and only those that rise" with scenarios {
  with_game(() => {
    // Job 2 is up, but doesn't rise.
    expect warning_in_town(1, "0\n", "offer 1")
      == "$88 to your cost for job 12, $66 for job 5, $44 for job 6."

    // Your job 2 moves into job 1's old home. Jobs 4, 5, 7 and 11 get cheaper.
    expect warning_in_town(18, "0\n0\npass\n", "offer 1")
      == "$120 to your cost for job 9, $64 for job 12, $16 for job 8."
    expect warning_in_town(3, "pass\n".repeat(10) + "0\n", "offer 11")
      == "$110 to your cost for job 12."
    for line in ["offer 1", "offer 2"] { expect warning_in_town(30, "0\n0\npass\n", line) is none }
  })
}

test "a warning is an estimate, since the taker may empty a home later" with scenarios {
  with_game(() => {
    earlier = "0\npass\npass\n"
    expect reply_in_town(9, earlier, "quote 4").contains("Your extra cost is $48 (")
    expect warning_in_town(9, earlier, "offer 1") == "$72 to your cost for job 4, $160 for job 6."
    expect job_after(9, earlier, "offer 1 240").contains("Your extra cost is $180 (")
  })
}

test "a warning is printed even if nobody can take the job" with scenarios {
  with_game(() => {
    expect reply_in_town(134, "pass\n".repeat(3) + "0\n" + "pass\n".repeat(5), "offer 4") == """
      Without job 4 you save $198 (18 fewer miles at $11), by this route:
      The wagon stays in its yard at E5.
      Handing it over would add about $88 to your cost for job 12, $82 for job 11.
      Ox can't fit it.
      Swift can't fit it.
      {prompt_with_offer(10)}
      """
  })
}

test "an offer warns of the same rises as a plain model" {
  var by_size = [0, 0, 0, 0], moving_in = 0, ties = 0
  look_at_offers(60, (game, offered) => {
    shown = warnings(game, offered)
    expect shown == model_warnings(game, offered)
    by_size[shown.size] += 1
    moving_in += shown.count(((number, _)) => game.market.job(number).to == offered.from)
    if shown.size == 3 and shown[1].1 == shown[2].1 { ties += 1 }
  })

  // Those checked had every length, equal rises, and jobs that move into the offered job's home.
  expect by_size.all(seen => seen >= 20) and ties >= 10 and moving_in >= 10
}

// This compares the warning with what really happens, and knows nothing of how it's worked out.
test "where the taker's timing can't matter, a handover brings just the rises that you were told of" {
  var told = 0, spared = 0
  look_at_offers(100, (game, offered) => {
    var handed_over = copy game
    if handed_over.offer(offered, Int.max_value()).winner == :you { return }
    kept = handed_over.market.day.route(:you).map(stop => stop.job)
    shown = warnings(game, offered)
    for at, job in game.market.unsold() {
      if not keep_to_themselves(game, kept + [job], offered) { continue }
      was = listed_cost(game, job.number) else continue
      rise = (listed_cost(handed_over, job.number) else panic("it still has a quote")) - was
      if shown.first_where(((number, _)) => number == job.number) is some((_, warned)) {
        expect warned == rise
        told += 1
      } else if rise > 0 {
        // Only a later job may go unnamed, and only when the line is full of worse news.
        expect at > 0 and shown.size == 3 and rise <= shown[2].1
      } else {
        spared += 1
      }
    }
  })

  expect told >= 100 and spared >= 100
}
