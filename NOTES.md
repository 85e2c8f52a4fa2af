# Notes

## Open questions about the spec
- **Who pays when one firm holds up another?** A wagon may have to wait for a rival to empty a home,
  so a rival's later win could spoil a quote that you've already bid on. The spec says that a quote
  is achieved, so the firm that causes a delay pays the fines that it adds to the others, as part of
  its own quote. The price of that choice is that the day holds no nasty surprise for you.
- **Does a quote have to be the cheapest route of all?** It's read here as the cheapest way to fit
  the job's two stops among those already planned, which keep their order. For a firm with two or
  three jobs, reordering them would beat about one quote in five, by $85 on average. But a long route
  has too many orders to try them all.
- **Should you be able to see the rivals' routes?** The rivals plan around yours, but no command shows
  you theirs. You see who won what, and the gossip's guess at their costs. So you can't check the
  part of a quote that's for holding up a rival. `route ox` could show them.
- **Must the work end by midnight?** The spec says that the leases end on one day. A wagon with too
  many jobs now works on and pays its fines, as in town 88 if you bid $0 for everything. A curfew
  would mean that some jobs can't be bid on.
- **Should `--seed` bring back the same secrets?** It replays the whole game, so someone who has
  played a town knows its rates and bids. It could keep the jobs, and draw the secrets afresh.

## Rules that must always hold
1. The lowest bid wins. A tie goes to the firm with the fewest jobs, and then to the one listed first.
2. Bids are sealed: no rival sees my bid before it makes its own, and none is told my rate per mile.
   Nothing that I'm shown before the day runs is worked out from a rival's secret rate, apart from
   its opened bids and its route. The town's number would give the rates away, so it's secret too.
3. No wagon carries more than it holds.
4. No wagon unloads into a home until the household that lived there has been loaded.
5. A quoted extra cost comes with a route that achieves it. If I win, my profit changes by my bid
   less that quote, and nothing that a rival does later changes it.
6. Every household gets moved, once, by the firm that won its job. Wagons never wait for each other
   forever.

## Other rules
- The town is a grid of 10 by 6 corners, a mile apart. Wagons leave their yards at 08:00 at the
  earliest, work until they're done, and pay for the drive home. Waiting is free unless it causes a fine.
- A job is 1 to 6 rooms, and is never split. It's late if its unloading ends after its window.
- A home is empty once its household's loading has ended.
- The rivals and the gossip know every route, but you're shown only your own until the day runs. All
  three bids are opened after each job. Rates are shown only at the end.
- After midnight the clock counts on, as in 24:22.
- A bid is a whole number of dollars from 0 up, and may be below cost. The rivals never pass.
- A job has no quote until the job that vacates its destination has been sold.
- Of equally cheap routes, a quote takes the one that loads earliest in the route, and then the one
  that unloads earliest.
- The gossip that you're shown is the same that the rivals use. A pass or a win doesn't change the
  rate that it guesses. It takes $12 and the fines off a losing bid, divides by the miles and rounds
  down, so it reads a bid of your cost plus $10 as a rate that's $1 too low.
- Firms with the same best profit share the day.
- A line that isn't understood costs nothing. `quit` or the end of the input ends the game with exit
  code 0, without running the day, and gives the town's number. Nothing is saved.
