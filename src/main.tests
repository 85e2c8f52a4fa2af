// These tests run the real main on a simulated machine.
import server/scenarios { becomes_true, run_command, start_command }
import ./auction { Bid }
import ./screens/help { help }
import ./screens/job_list { job_list }
import ./screens/job_offer { job_offer }
import ./screens/job_quote { job_quote, next_job }
import ./screens/openings { opening }
import ./screens/score { score }
import ./timetable { timetable }
import ./testing/sessions { mistakes }

// Every test that types at the game begins with this.
pub fn with_game(scene: fn()) { scenarios.run(main, autostart: false, scene) }

fn opened_bids(text: Str) -> List<Text> {
  text.lines().filter(line => line.starts_with("The bids: ")).map(line => "{line}")
}

fn numbers_in(text: Str) -> List<u64> {
  text.split_in(ascii_set_where(c => c is not '0'..='9')).filter_map(digits => digits.to_u64())
}

// Returns the number that a game gives its town as it ends.
fn town_number(played: Str) -> u64 {
  line = played.lines().last_where(each => each.contains("town ")) else panic("the town is named")
  numbers_in(line)[0]
}

test "a seed always gives the same town" with scenarios {
  with_game(() => {
    expect run_command("--seed 1") == run_command("--seed 1")
    expect run_command("--seed 1").stdout != run_command("--seed 2").stdout
  })
}

test "no number that's shown during the bidding replays a random game's sealed bids"
    with scenarios {
  with_game(() => {
    passes = "pass\n".repeat(12)
    played = run_command(
      "",
      input: "help\njobs\nquote 2\nroute\nr ox\nr swift\nmap\nscore\n" + passes,
    ).stdout
    bidding = played.cut_text("=== MOVING DAY").0
    expect opened_bids(bidding).size == 12
    for number in Set.of(numbers_in(bidding)) {
      expect opened_bids(run_command("--seed {number}", input: passes).stdout)
        != opened_bids(bidding)
    }
  })
}

test "the number that a random game ends with replays it" with scenarios {
  input = each("100\n".repeat(12), "100\nquit\n", "")
  with_game(() => {
    played = run_command("", input: input)
    expect run_command("--seed {town_number(played.stdout)}", input: input) == played
  })
}

// The job list tells one town from another, and a program can try a million towns a second.
test "there are too many random towns to find a game's number by trying them all" with scenarios {
  with_game(() => {
    numbers = List.filled_by(8, _ => town_number(run_command("").stdout))
    expect Set.of(numbers).size == 8
    expect numbers.any(number => number > 1 << 60)
  })
}

test "a seed that isn't a number is refused" with scenarios {
  with_game(() => { expect run_command("--seed soon").exit_code == 2 })
}

test "each line is answered before the next is read" with scenarios {
  with_game(() => {
    process = start_command("--seed 1")
    expect becomes_true(1s, () => process.stdout().contains("Your bid for job 1?"))
    expect not process.stdout().contains("The bids")
    process.type_text("0\n")
    expect becomes_true(1s, () => process.stdout().contains("You win job 1.\n"))
    process.type_text("quit\n")
    expect process.wait_for_exit(1s) == 0
  })
}

// This ties the program's output to the screens that are proved to keep the rivals' secrets.
test "a whole game prints the screens that are asked for, and opens the books last" with scenarios {
  var game = Game.new(7), input = ""
  var expected = screens.welcome(game) + "\n"
  for number in 1..=12 {
    expected += next_job(game)
    for (line, answer) in [
      ("jobs", job_list(game)),
      ("quote {13 - number}", job_quote(game, 13 - number)),
      ("offer {max(number - 1, 1)}", job_offer(game, max(number - 1, 1))),
      ("route", screens.your_route(game)),
      ("route you", screens.your_route(game)),
      ("route ox", "Ox's route:\n" + timetable(game.market.day, :ox)),
      ("r swift", "Swift's route:\n" + timetable(game.market.day, :swift)),
      ("map", screens.map(game)),
      ("score", score(game)),
      ("help", help()),
    ] + mistakes {
      input += "{line}\n"
      expected += screens.prompt(game) + answer
    }

    bid: Bid? = if number % 3 == 0 { none } else { 15 * number }
    input += (bid.map(amount => "{amount}") else "pass") + "\n"
    before = game
    sale = game.bid(bid)
    expected += screens.prompt(before) + opening(before, game, sale) + "\n"
  }

  expected += report.moving_day(game)
  with_game(() => {
    played = run_command("--seed 7", input: input + "jobs\n")
    expect played.stdout == expected and played.stderr == "" and played.exit_code == 0
  })
}

test "quitting ends the game without opening the books" with scenarios {
  with_game(() => {
    played = run_command("--seed 1", input: "quit\npass\n")
    expect played.exit_code == 0 and not played.stdout.contains("The bids")
    expect played.stdout.ends_with(
      "help)\nYou leave before the bidding is over. This was town 1.\n"
    )
  })
}
