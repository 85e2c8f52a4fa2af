# Notes

## Open questions about the spec
None.

## Rules that must always hold
1. The lowest bid wins. A tie goes to the firm with the fewest jobs, and then to the one listed first.
   A job counts as mine while it's on offer, and as its taker's once it's handed over.
2. Bids are sealed, in offers too: no rival sees my bid before it makes its own, and none is told my
   rate per mile. Until the game ends, nothing that I'm shown, and no reply to anything that I type,
   gives away a rival's secrets, beyond its opened bids and its route. The town's number would give
   the rates away, so it's secret too.
3. No wagon carries more than it holds.
4. No wagon unloads into a home until the household that lived there has been loaded. That holds
   in every real quote, and in the day that's run. Only an offer's saving and its rises may suppose
   that the offered job's household leaves by itself.
5. A quoted extra cost comes with a route that achieves it. If I win, my profit changes by my bid
   less that quote, and nothing that a rival does later changes it.
6. Every household gets moved, once, by the firm that won its job, or else took it over. Wagons never
   wait for each other forever.
7. A quote's holdup lines add up to exactly its charge for holding up rivals.
8. A handover changes my profit by exactly the saving shown less the winning bid, the taker's by that
   bid less its cost, and the third firm's not at all.
9. Looking at the score or at an offer changes nothing, however often I do it.
10. My own profit in the score is always the one that `route` gives at that moment.
11. Each rise that an offer warns me of is achieved by a route that can be driven in the supposed day.

## Other rules
- The town is a grid of 10 by 6 corners, a mile apart. Wagons leave their yards at 08:00 at the
  earliest, and pay for the drive home. Waiting is free unless it causes a fine.
- There's no curfew, since fines are deterrent enough. After midnight the clock counts on, as in 24:22.
- A job is 1 to 6 rooms, and is never split. It's late if its unloading ends after its window.
- A home is empty once its household's loading has ended.
- Every route is public. All three bids are opened after each job. The rivals' rates and true
  profits are shown only at the end.
- In the score, a rival's profit is as in the books, with its fines and holdups, but with its miles
  at the gossip's rate. The rows are ranked by the profits shown. Once a rival has miles to drive, a
  line after the table says that the rivals' profits are guesses.
- The score's heading counts the jobs sold, so an offer doesn't add to it. No prompt follows the last
  sale, so there's no score after 12 jobs.
- `route` or `r` takes `you`, `ox` or `swift`, in capitals or not. Any other single word gets "Give
  the name of a firm, as in: route ox".
- A bid is a whole number of dollars from 0 up, and may be below cost. The rivals never pass at a
  job's first sale.
- A job has no quote until the job that vacates its destination has been sold.
- A quote keeps the order of the stops that are already planned.
- The firm that causes a holdup pays for it, within its quote.
- Straight after a quote's timetable comes a line for each rival's job whose fine it raises, with the
  end of that job's unloading with and without the quoted job. Ox's come first, then Swift's, each in
  the order of unloading. A job that's delayed but still on time gets no line. Under "Suppose that
  you win job N first", the comparison is with the day in which you've won job N.
- Of equally cheap routes, a quote takes the one that loads earliest in the route, and then the one
  that unloads earliest.
- The gossip that you're shown is the same that the rivals use. A pass or a win doesn't change the
  rate that it guesses. It takes $12 and the fines off a losing bid, divides by the miles and rounds
  down, so it reads a bid of your cost plus $10 as a rate that's $1 too low.
- The saving of an offer supposes a day with that job's two stops gone, all others in the same order,
  and its old home still emptied at the time now planned. It's the miles at my rate, and every fine
  that falls, rivals' included. Its timetable has no stars and no holdup lines.
- An offer's warning takes each job by itself, so its rises don't add up to a total. It's printed
  even if neither rival can fit the offered job.
- A rival fits an offered job into that supposed day as in any quote, now really loading it. Its cost
  is its extra miles at its rate, plus the change in all three firms' fines, so it may be below $0.
  It passes only if no fit can be driven.
- Otherwise it bids its cost, plus the margin that it wanted when that job was first sold, plus half
  its lead, rounded down, but never below $0. Its lead is how far its cost is below the lower of my
  saving and the other rival's cost, if that one can fit it, both at the gossip's rates. A lead is
  never negative. Nobody gambles on an offer, and the gossip learns nothing from one.
- After a handover, I'm told that the taker pays some of my fines only if they're higher than in the
  supposed day.
- The amount of an offer is one word, such as `90` or `$90`, and may exceed my saving. A line that
  starts with `offer` and is badly written, or has an amount that's too large to hold, gets "Give a
  job that you've won…", whoever has the job. A job that's unsold or a rival's gets "Job 2 isn't
  yours.", and one that I offered and kept gets "Job 1 has been offered already."
- The prompt lists `offer N` only while I have a job to offer. No prompt follows the last sale, so
  job 12 can't be offered.
- A job that's handed over is the taker's in routes, the map, "won by", the diary and the books' count
  of jobs. "Fees" and the table of true costs still show the first sales. A line for each handover
  follows that table, in the order made, and only then do the books have a row "Farmed out". Fines
  that one firm pays for, or is credited with, on another's wagon go under "Holdups".
- Firms with the same best profit share the day, and are named as in "Ox and Swift" or "You, Ox and
  Swift".
- `--seed` replays the whole game, with its secrets.
- A line that isn't understood costs nothing. `quit` or the end of the input ends the game with exit
  code 0, without running the day, and gives the town's number. Nothing is saved.
