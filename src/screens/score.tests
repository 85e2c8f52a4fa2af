import server/scenarios { run_command }
import /src/firms { Firm }
import /src/main { with_game }
import /src/screens { show }
import /src/testing/games { Player, random_turns }
import /src/testing/printed { number_in, printed_miles, squeezed_lines, text_after }
import /src/testing/sessions { prompt_for, prompt_with_offer, reply_in_town }

// Returns the score's heading and its three rows, with one space between the cells.
fn score_in_town(seed: u64, earlier: Str, line: Str) -> List<Text> {
  lines = squeezed_lines(reply_in_town(seed, earlier, line))
  [lines[0]] + lines[2..5]
}

// Checks the printed score against the printed routes, and against the jobs and the takings that an
// onlooker has counted.
fn check_score(game: Game, sold: Int, jobs: [Int], takings: [Int]) {
  var rows = List<(Int, Int, Text)>(), is_guessed = false
  for at, firm in Firm.all {
    route = show(game, :route(firm))
    miles = printed_miles(route)
    profit = if firm == :you {
      number_in(text_after(route, "Your profit stands at "))
    } else {
      game.profit(firm) + miles * (game.rates.of(firm) - game.gossip.rate(firm))
    }

    if firm != :you and jobs[at] > 0 { is_guessed = true }
    row = "{firm.title} {jobs[at]} {miles} {dollars(takings[at])} {dollars(profit)}"
    rows.push((-profit, at, row))
  }

  shown = squeezed_lines(score(game))
  expect shown[0] == "The score after {sold} of 12 jobs:"
  expect shown[2..5] == rows.sorted().map(row => row.2)
  expect shown.size == if is_guessed { 6 } else { 5 }
}

test "the score is a table with the best profit first, and the same job's prompt follows"
    with scenarios {
  table_of_town_4 = """
    The score after 1 of 12 jobs:
    Firm   Jobs  Miles  Takings  Profit
    Ox        0      0       $0      $0
    Swift     0      0       $0      $0
    You       1     16     $100    -$92

    """
  with_game(() => {
    expect reply_in_town(4, "100\n", "score") == table_of_town_4 + prompt_with_offer(2)
    expect reply_in_town(4, "100\noffer 1 100\n", "s") == table_of_town_4 + prompt_for(2)
  })
}

test "of equal profits in the score, yours comes first" with scenarios {
  idle: List<Text> = ["Ox 0 0 $0 $0", "Swift 0 0 $0 $0"]
  with_game(() => {
    expect score_in_town(4, "", "score")
      == ["The score after 0 of 12 jobs:", "You 0 0 $0 $0"] + idle
    expect score_in_town(18, "250\n", "S")[1..] == ["You 1 18 $250 $106"] + idle
    expect score_in_town(18, "144\n", "S")[1..] == ["You 1 18 $144 $0"] + idle
  })
}

test "your profit in the score is net of your fines" with scenarios {
  with_game(() => {
    expect score_in_town(30, "0\n0\n", "SCORE")[3] == "You 2 30 $0 -$424"
    shown = score_in_town(18, "0\n".repeat(11), "score")
    expect shown[0] == "The score after 11 of 12 jobs:" and shown[3] == "You 11 104 $0 -$4,614"
  })
}

// Swift really makes $47 here, which would tell you that it pays $9 a mile.
test "the score guesses a rival's profit, and says so" with scenarios {
  with_game(() => {
    expect reply_in_town(4, "100\noffer 1 150\n", "score") == """
      The score after 1 of 12 jobs:
      Firm   Jobs  Miles  Takings  Profit
      Swift     1      6     $101     $35
      Ox        0      0       $0      $0
      You       0      0      -$1     -$1
      The rivals' profits are guesses from the gossip, since their rates are secret.
      {prompt_for(2)}
      """
  })
}

test "a game goes the same however often you look at the score" with scenarios {
  with_game(() => {
    moves = ["100", "offer 1 150", "0", "offer 2 0"].map(each => "{each}") + List.filled(10, "90")
    plain = run_command("--seed 4", input: moves.join("\n")).stdout
    looked = run_command("--seed 4", input: moves.map(line => "score\ns\n{line}").join("\n")).stdout

    // Each score is taken out, with the prompt that follows it.
    parts = looked.split_text("The score after ").list()
    rest = parts[1..].map(part => "{part.cut_text("map, help)\n").1 else ""}")
    expect rest.size == 2 * moves.size and plain.contains("=== MOVING DAY")
    expect parts[0] + rest.join("") == plain
  })
}

test "at every prompt, the score agrees with the routes and the opened bids" {
  var handovers = 0, held_up = 0
  player = Player { bid_chance: 0.6, highest_bid: 150, offer_chance: 0.2 }
  for seed in 0..60 {
    var sold = 0, jobs = [0, 0, 0], takings = [0, 0, 0]
    for turn in random_turns(u64(seed), player) {
      check_score(turn.before, sold, jobs, takings)
      jobs[Int(turn.sale.winner)] += 1
      takings[Int(turn.sale.winner)] += turn.sale.price
      if turn.is_offer {
        // The job and the price come from you, so this changes nothing if you're the winner.
        jobs[0] -= 1
        takings[0] -= turn.sale.price
      } else {
        sold += 1
        if turn.before.market.holdups.you != 0 { held_up += 1 }
      }

      if turn.is_handover() { handovers += 1 }
    }
  }

  // Handovers and holdups were among those checked.
  expect handovers >= 20 and held_up >= 10
}
