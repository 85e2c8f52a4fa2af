# Notes

## Open questions about the spec
None.

## Rules that must always hold
1. The lowest bid wins. A tie goes to the firm with the fewest jobs, and then to the one listed first.
   A job counts as yours while it's on offer, and as its taker's once it's handed over.
2. Bids are sealed, in offers too: no rival sees your bid before it makes its own, and none is told
   your rate per mile. Until the game ends, nothing that you're shown, whatever you type, gives away
   a rival's secrets, beyond its opened bids and its route. The town's number would give the rates
   away, so it's secret too.
3. No wagon carries more than it holds.
4. No wagon unloads into a home until the household that lived there has been loaded. Only an offer's
   saving and its rises may suppose that the offered job's household leaves by itself.
5. Every household gets moved, once, by the firm that won its job, or else took it over. Wagons never
   wait for each other forever.
6. Every quote comes with a route that achieves it, and its holdup lines add up to exactly its charge
   for holding up rivals. Each rise is achieved by a route that can be driven in the supposed day.
7. If you win a job, your profit changes by your bid less your quote, and nothing that a rival does
   later changes it. A handover changes it by exactly the saving shown less the winning bid, the
   taker's by that bid less its cost, and the third firm's not at all.
8. Looking at the score or at an offer changes nothing, however often you do it.
9. Your own profit in the score is always the one that `route` gives at that moment.

## Other rules
These are the ones that neither SPEC.md nor README.md gives.

### The day
- The town is a grid of 10 by 6 corners, a mile apart. Wagons leave their yards at 08:00 at the
  earliest, and waiting is free unless it causes a fine.
- There's no curfew, since fines are deterrent enough. After midnight the clock counts on, as in 24:22.
- A job is 1 to 6 rooms, and is never split. Its old home is empty once its loading has ended, and
  it's late if its unloading ends after its window.

### Quotes and the gossip
- Of equally cheap routes, a quote takes the one that loads earliest in the route, and then the one
  that unloads earliest.
- Holdup lines have Ox's jobs first and then Swift's, each in the order of unloading. Their times are
  the end of that unloading, with and without the quoted job. A job that's delayed but still on time
  gets no line. Under "Suppose that you win job N first", the comparison is with the day in which
  you've won job N.
- The gossip takes $12 and the fines off a losing bid, divides by the miles and rounds down, so it
  reads a bid of your cost plus $10 as a rate that's $1 too low.

### Offers
- The route that's shown with a saving has no stars and no holdup lines.
- The warning takes each job by itself, so its rises don't add up to a total. It's printed even if
  neither rival can fit the offered job.
- A rival's cost is its extra miles at its rate, plus the change in all three firms' fines from the
  supposed day, so it may be below $0.
- A rival bids that cost, plus the margin that it wanted when the job was first sold, plus half its
  lead, rounded down, but never below $0. Its lead is how far its cost is below the lower of your
  saving and the other rival's cost, if that one can fit it, both at the gossip's rates. A lead is
  never negative, and nobody gambles on an offer.
- After a handover, you're told that the taker pays some of your fines only if they're higher than in
  the supposed day.
- A job that's handed over is the taker's in routes, the map, "won by", the score, the diary and the
  books' count of jobs, but "Fees" and the table of true costs show the first sales.

### The score and the books
- The score's heading counts the jobs sold, so an offer doesn't add to it. The line about guesses
  follows the table once a rival has miles to drive.
- A line for each handover follows the table of true costs, in the order made, and only then do the
  books have a row "Farmed out", for the payments. Fines that one firm pays for, or is credited with,
  on another's wagon go under "Holdups".
- Firms with the same best profit share the day, and are named as in "Ox and Swift" or "You, Ox and
  Swift".

### Typing
- The prompt lists `offer N` only while you have a job to offer. No prompt follows the last sale, so
  job 12 can't be offered, and there's no score after 12 jobs.
- `route` with any single word but a firm's name gets "Give the name of a firm, as in: route ox".
- The amount of an offer is one word, such as `90` or `$90`, and may exceed your saving. A line that
  starts with `offer` and is badly written, or has an amount that's too large to hold, gets "Give a
  job that you've won…", whoever has the job. A job that's unsold or a rival's gets "Job 2 isn't
  yours.", and one that you offered and kept gets "Job 1 has been offered already."
- The end of the input is the same as `quit`. Both give the town's number, and exit with code 0.
