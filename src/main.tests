// These tests run the real main on a simulated machine.
import server/scenarios { becomes_true, run_command, start_command }
import ./auction { Bid }
import ./screens/help { help }
import ./screens/job_list { job_list }
import ./screens/job_offer { job_offer }
import ./screens/job_quote { job_quote, next_job }
import ./screens/openings { opening }
import ./screens/score { score }
import ./timetable { timetable }
import ./testing/printed { squeezed_lines }
import ./testing/sessions { job_after, mistakes, prompt_for, prompt_with_offer, reply_in_town }

// Every test that types at the game begins with this.
pub fn with_game(scene: fn()) { scenarios.run(main, autostart: false, scene) }

fn opened_bids(text: Str) -> List<Text> {
  text.lines().filter(line => line.starts_with("The bids: ")).map(line => "{line}")
}

fn numbers_in(text: Str) -> List<u64> {
  text.split_in(ascii_set_where(c => c is not '0'..='9')).filter_map(digits => digits.to_u64())
}

test "a seed always gives the same town" with scenarios {
  with_game(() => {
    expect run_command("--seed 1") == run_command("--seed 1")
    expect run_command("--seed 1").stdout != run_command("--seed 2").stdout
  })
}

test "no number that's shown during the bidding replays a random game's sealed bids"
    with scenarios {
  with_game(() => {
    passes = "pass\n".repeat(12)
    played = run_command(
      "",
      input: "help\njobs\nquote 2\nroute\nr ox\nr swift\nmap\nscore\n" + passes,
    ).stdout
    bidding = played.cut_text("=== MOVING DAY").0
    expect opened_bids(bidding).size == 12
    for number in Set.of(numbers_in(bidding)) {
      expect opened_bids(run_command("--seed {number}", input: passes).stdout)
        != opened_bids(bidding)
    }
  })
}

// Returns the number that a game gives its town as it ends.
fn town_number(played: Str) -> u64 {
  line = played.lines().last_where(each => each.contains("town ")) else panic("the town is named")
  numbers_in(line)[0]
}

test "the number that a random game ends with replays it" with scenarios {
  input = each("100\n".repeat(12), "100\nquit\n", "")
  with_game(() => {
    played = run_command("", input: input)
    expect run_command("--seed {town_number(played.stdout)}", input: input) == played
  })
}

// The job list tells one town from another, and a program can try a million towns a second.
test "there are too many random towns to find a game's number by trying them all" with scenarios {
  with_game(() => {
    numbers = List.filled_by(8, _ => town_number(run_command("").stdout))
    expect Set.of(numbers).size == 8
    expect numbers.any(number => number > 1 << 60)
  })
}

test "a seed that isn't a number is refused" with scenarios {
  with_game(() => { expect run_command("--seed soon").exit_code == 2 })
}

test "each line is answered before the next is read" with scenarios {
  with_game(() => {
    process = start_command("--seed 1")
    expect becomes_true(1s, () => process.stdout().contains("Your bid for job 1?"))
    expect not process.stdout().contains("The bids")
    process.type_text("0\n")
    expect becomes_true(1s, () => process.stdout().contains("You win job 1.\n"))
    process.type_text("quit\n")
    expect process.wait_for_exit(1s) == 0
  })
}

test "a mistake doesn't use up the bid, and the end of the input ends the game" with scenarios {
  with_game(() => {
    played = run_command("--seed 1", input: "-4\n\nhelp\njobs\npass")
    expect played.exit_code == 0 and played.stdout.count("Your bid for job 1?") == 5
    expect played.stdout.contains("A bid is a whole number of dollars")
    expect played.stdout.count("The bids: You passed, ") == 1
    expect played.stdout.ends_with("You leave before the bidding is over. This was town 1.\n")
  })
}

// This ties the program's output to the screens that are proved to keep the rivals' secrets.
test "a whole game prints the screens that are asked for, and opens the books last" with scenarios {
  var game = Game.new(7), input = ""
  var expected = screens.welcome(game) + "\n"
  for number in 1..=12 {
    expected += next_job(game)
    for (line, answer) in [
      ("jobs", job_list(game)),
      ("quote {13 - number}", job_quote(game, 13 - number)),
      ("offer {max(number - 1, 1)}", job_offer(game, max(number - 1, 1))),
      ("route", screens.your_route(game)),
      ("route you", screens.your_route(game)),
      ("route ox", "Ox's route:\n" + timetable(game.market.day, :ox)),
      ("r swift", "Swift's route:\n" + timetable(game.market.day, :swift)),
      ("map", screens.map(game)),
      ("score", score(game)),
      ("help", help()),
    ] + mistakes {
      input += "{line}\n"
      expected += screens.prompt(game) + answer
    }

    bid: Bid? = if number % 3 == 0 { none } else { 15 * number }
    input += (bid.map(amount => "{amount}") else "pass") + "\n"
    before = game
    sale = game.bid(bid)
    expected += screens.prompt(before) + opening(before, game, sale) + "\n"
  }

  expected += report.moving_day(game)
  with_game(() => {
    played = run_command("--seed 7", input: input + "jobs\n")
    expect played.stdout == expected and played.stderr == "" and played.exit_code == 0
  })
}

test "quitting ends the game without opening the books" with scenarios {
  with_game(() => {
    played = run_command("--seed 1", input: "quit\npass\n")
    expect played.exit_code == 0 and not played.stdout.contains("The bids")
    expect played.stdout.ends_with(
      "help)\nYou leave before the bidding is over. This was town 1.\n"
    )
  })
}

test "a tie of all three firms is written as a list" with scenarios {
  with_game(() => {
    expect run_command("--seed 542", input: "pass\n".repeat(11) + "228\n").stdout
      .ends_with("\nYou, Ox and Swift share the day, with $108 each.\n")
  })
}

test "the diary stays in order past midnight" with scenarios {
  with_game(() => {
    expect run_command("--seed 47", input: "0\n".repeat(12)).stdout.contains("""
      23:52-24:12  You move Kowal into A6, 747 min LATE: a $1,494 fine.
      24:40-25:04  You load Ito at H6 after 7 empty miles.
      25:40-26:04  You move Ito into D1, 634 min LATE: a $1,268 fine.
      26:24        You get back to the yard after 5 empty miles.

      What each job
      """)
  })
}

test "a mistake gets its message and the prompt, and nothing else" with scenarios {
  with_game(() => {
    for (line, message) in mistakes { expect reply_in_town(1, "", line) == message + prompt_for(1) }
  })
}

test "a line may end with a carriage return and a line feed" with scenarios {
  with_game(() => {
    expect reply_in_town(1, "", "1000\r")
      .starts_with("The bids: You $1,000, Ox $152, Swift $127.\nSwift wins job 1.\n")
  })
}

test "a command with a word too many is a mistake, even quit, which may be in capitals"
    with scenarios {
  with_game(() => {
    played = run_command("--seed 1", input: "quote 7 8\nquit now\nbid pass\nQUIT\npass\n")
    expect played.exit_code == 0
    expect played.stdout.cut_text(prompt_for(1)).1
      == [
        "Type a bid in dollars, or pass. For the other commands, type help.\n",
        "Type a bid in dollars, or pass. For the other commands, type help.\n",
        "A bid is a whole number of dollars, 0 or more.\n",
        "You leave before the bidding is over. This was town 1.\n",
      ].join(prompt_for(1))
  })
}

test "a rival that has won nothing stays in its yard" with scenarios {
  with_game(() => {
    expect reply_in_town(1, "", "route ox")
      == "Ox's route:\nThe wagon stays in its yard at C2.\n" + prompt_for(1)
    expect reply_in_town(1, "", "R SWIFT")
      == "Swift's route:\nThe wagon stays in its yard at H2.\n" + prompt_for(1)
    expect reply_in_town(1, "", "route you") == reply_in_town(1, "", "route")
  })
}

test "a rival's route is shown as yours is, with no stars and no profit" with scenarios {
  with_game(() => {
    expect reply_in_town(18, "0\npass\npass\npass\n", "route ox") == """
      Ox's route:
         Miles  To  Time         Work               Aboard
             4  A4  08:30-08:42  load 4 Dunne            3
             2  A6  08:50-09:10  load 2 Baptiste         8
             3  C5  09:22-09:34  unload 4 Dunne          5
             7  I6  12:24-12:44  unload 2 Baptiste       0  waits 142 min at the door
             7  D4  13:12-13:32  load 3 Chen             5
             5  A6  13:52-14:12  unload 3 Chen           0
             6  C2  14:36        home
      {prompt_with_offer(5)}
      """
  })
}

test "the other screens tell of a handover" with scenarios {
  with_game(() => {
    expect job_after(4, "100\n", "offer 1 150").contains("(job 1, won by Swift)")
    handed_over = "100\noffer 1 150\n"
    expect reply_in_town(4, handed_over, "jobs").lines()[1].ends_with("  Swift took over at $101")
    expect reply_in_town(4, handed_over, "quote 1")
      == "Job 1 went to you for $100, and then to Swift for $101.\n" + prompt_for(2)
    expect reply_in_town(4, handed_over, "route swift").contains("unload 1 Abbott")
    expect reply_in_town(4, handed_over, "route")
      == "The wagon stays in its yard at E5.\nYour profit stands at -$1.\n" + prompt_for(2)

    // Swift wins job 1 if you pass, so the map is as though you never had it.
    expect reply_in_town(4, handed_over, "map") == reply_in_town(4, "pass\n", "map")
  })
}

test "a handover is listed after the true costs, and has a row in the books" with scenarios {
  with_game(() => {
    played = run_command("--seed 4", input: "100\noffer 1 150\n" + "pass\n".repeat(11)).stdout
    lines = squeezed_lines(played.cut_text("(* won it):\n").1 else "")
    expect lines[1].starts_with("1 Abbott $100 *$192 ")
    expect lines[13..17] == [
      "Swift took over job 1 for $101. It saved you $192, and cost Swift $54.",
      "",
      "The books You Ox Swift",
      "Jobs 0 7 5",
    ]

    expect lines[20..26] == [
      "Fees $100 $730 $543",
      "Farmed out -$101 $0 $101",
      "Driving $0 -$384 -$396",
      "Late fines $0 $0 -$68",
      "Holdups $0 $0 $0",
      "Profit -$1 $346 $180",
    ]
  })
}
