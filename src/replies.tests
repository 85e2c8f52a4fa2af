import server/scenarios { run_command }
import ./main { with_game }
import ./testing/sessions { mistakes, prompt_for, reply_in_town }

test "a mistake gets its message and the prompt, and nothing else" with scenarios {
  with_game(() => {
    for (line, message) in mistakes { expect reply_in_town(1, "", line) == message + prompt_for(1) }
  })
}

test "a mistake doesn't use up the bid, and the end of the input ends the game" with scenarios {
  with_game(() => {
    played = run_command("--seed 1", input: "-4\n\nhelp\njobs\npass")
    expect played.exit_code == 0 and played.stdout.count("Your bid for job 1?") == 5
    expect played.stdout.contains("A bid is a whole number of dollars")
    expect played.stdout.count("The bids: You passed, ") == 1
    expect played.stdout.ends_with("You leave before the bidding is over. This was town 1.\n")
  })
}

test "a command with a word too many is a mistake, even quit, which may be in capitals"
    with scenarios {
  with_game(() => {
    played = run_command("--seed 1", input: "quote 7 8\nquit now\nbid pass\nQUIT\npass\n")
    expect played.exit_code == 0
    expect played.stdout.cut_text(prompt_for(1)).1
      == [
        "Type a bid in dollars, or pass. For the other commands, type help.\n",
        "Type a bid in dollars, or pass. For the other commands, type help.\n",
        "A bid is a whole number of dollars, 0 or more.\n",
        "You leave before the bidding is over. This was town 1.\n",
      ].join(prompt_for(1))
  })
}

test "a line may end with a carriage return and a line feed" with scenarios {
  with_game(() => {
    expect reply_in_town(1, "", "1000\r")
      .starts_with("The bids: You $1,000, Ox $152, Swift $127.\nSwift wins job 1.\n")
  })
}
