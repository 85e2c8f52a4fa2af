import server/scenarios
import ./main { with_game }
import ./testing/games { game_after }
import ./testing/sessions { job_after, prompt_for, prompt_with_offer, reply_in_town }

test "the map has the route that you'd get by winning, and leaves out the rivals' jobs" {
  var game = game_after(1, [none, 0])
  shown = map(game)
  _ = game.bid(0)
  expect shown.starts_with(street_map(game.market.day, :you, game.market.day.town.jobs[1..]))
  expect shown.contains("if you win job 3.")
}

test "a rival that has won nothing stays in its yard" with scenarios {
  with_game(() => {
    expect reply_in_town(1, "", "route ox")
      == "Ox's route:\nThe wagon stays in its yard at C2.\n" + prompt_for(1)
    expect reply_in_town(1, "", "R SWIFT")
      == "Swift's route:\nThe wagon stays in its yard at H2.\n" + prompt_for(1)
    expect reply_in_town(1, "", "route you") == reply_in_town(1, "", "route")
  })
}

test "a rival's route is shown as yours is, with no stars and no profit" with scenarios {
  with_game(() => {
    expect reply_in_town(18, "0\npass\npass\npass\n", "route ox") == """
      Ox's route:
         Miles  To  Time         Work               Aboard
             4  A4  08:30-08:42  load 4 Dunne            3
             2  A6  08:50-09:10  load 2 Baptiste         8
             3  C5  09:22-09:34  unload 4 Dunne          5
             7  I6  12:24-12:44  unload 2 Baptiste       0  waits 142 min at the door
             7  D4  13:12-13:32  load 3 Chen             5
             5  A6  13:52-14:12  unload 3 Chen           0
             6  C2  14:36        home
      {prompt_with_offer(5)}
      """
  })
}

test "the other screens tell of a handover" with scenarios {
  with_game(() => {
    expect job_after(4, "100\n", "offer 1 150").contains("(job 1, won by Swift)")
    handed_over = "100\noffer 1 150\n"
    expect reply_in_town(4, handed_over, "jobs").lines()[1].ends_with("  Swift took over at $101")
    expect reply_in_town(4, handed_over, "quote 1")
      == "Job 1 went to you for $100, and then to Swift for $101.\n" + prompt_for(2)
    expect reply_in_town(4, handed_over, "route swift").contains("unload 1 Abbott")
    expect reply_in_town(4, handed_over, "route")
      == "The wagon stays in its yard at E5.\nYour profit stands at -$1.\n" + prompt_for(2)

    // Swift wins job 1 if you pass, so the map is as though you never had it.
    expect reply_in_town(4, handed_over, "map") == reply_in_town(4, "pass\n", "map")
  })
}
