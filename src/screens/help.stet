// The rules and the commands, as the player is told them.
import /src/costs { fine_per_minute, highest_rate, lowest_rate }
import /src/town { minutes_per_mile, minutes_per_room, wagon_capacity }

pub fn help() -> Text {
  """
    The lowest bid wins the job, and is paid what it bid. A tie goes to the firm
    with the fewest jobs, and then to the first of you, Ox and Swift.
    Each firm has one wagon, which holds {wagon_capacity} rooms and takes {minutes_per_mile} minutes a mile.
    A mile costs a firm from ${lowest_rate} to ${highest_rate}, and each knows only its own rate.
    Loading or unloading takes {minutes_per_room} minutes a room. Loading waits for the window to
    open, and unloading waits for the home to be emptied. The fine for finishing
    after the window is ${fine_per_minute} a minute, and a firm that makes another late pays it.
    Your extra cost covers all of that, so you keep whatever you bid above it.
    You may offer each job that you've won to the rivals, once, at any prompt. Your
    sealed bid is the most that you'll pay. If it's the lowest, you keep the job.
    If not, the winner takes it over and you pay its bid, but keep your own fee.
    When you look at an offer, the line "Handing it over would add" estimates how
    much more up to three unsold jobs would then cost you.

      120         bid $120
      pass        don't bid on this job
      jobs        list the jobs, with who won them or what they'd cost you now
      quote 7     show the route behind job 7's cost
      offer 3     show what you'd save without your job 3
      offer 3 90  offer job 3 to the rivals, and pay at most $90
      route       show the route that you have so far, as does route you
      route ox    show Ox's route so far, or Swift's with route swift
      map         draw your route with this job, and the jobs to come
      score       show who's ahead, with a guess at the rivals' profits, as does s
      quit        leave the game

    """
}
