# Bids for Moving Day

Every lease in town ends on the same day. You and two computer firms, Ox and Swift, bid for twelve
moves, one at a time. The lowest sealed bid wins, but what a job costs you depends on the jobs
already on your wagon's route, so a loss on one can make the next nearly free. Then the day runs,
with its empty miles and late fines, and the best profit wins.

    stet build
    tmp/main             # a random town
    tmp/main --seed 1    # the same town every time

Each job comes with your extra cost, and the route that achieves it:

    --- Job 1 of 12 ---
    Abbott: 5 rooms from H6 to C5, between 09:30 and 12:00.
    Your extra cost is $132 (12 more miles at $11), by this route:
       Miles  To  Time         Work             Aboard
    *      4  H6  09:30-09:50  load 1 Abbott         5
    *      6  C5  10:14-10:34  unload 1 Abbott       0
           2  E5  10:42        home
    Winning it would cheapen job 5 by $66, job 6 by $44, job 7 by $44.
    Gossip says it would cost Ox about $180 and Swift about $180.
    Tie order: You, Ox, Swift.

Answer with a bid such as `120`, or `pass`. You can first look around with `jobs`, `quote 7`,
`route` and `map`. `help` has the rules, and `quit` leaves.

A tie goes to the firm with the fewest jobs, and then to the first of you, Ox and Swift. The rivals
guess your rate per mile from your losing bids, and undercut what they think you'll ask. Ox never
works at a loss, while Swift gambles on jobs that make later ones cheap.

## What's proved
- The lowest bid wins, with ties settled as above. Counting each firm's jobs is only tested.
- The rivals' bids don't depend on the bid that you make for the same job, or on another firm's
  secret rate, beyond what its earlier bids and its route have given away.
- In every timetable, quoted or run, no wagon carries more than it holds, and none starts to unload
  until the household that lived in that home has been loaded.
- A quote is exactly what its timetable adds in miles and fines. That timetable is the old routes
  with the job's loading and then its unloading put in, and it's the cheapest that can be timed.
- The winner takes the timetable that it was quoted. Its profit changes by its bid less that quote,
  and nobody else's changes.
- Ox always bids more than a job costs it.

## What's only tested
- Counting miles and fines, which the proofs about quotes and profits rely on.
- That stops take the right time and happen as early as they can, and that a route is refused only
  if it's impossible. Random routes are compared with a model that acts out each minute.
- That the job that's up for bids always fits somewhere, so that every household gets moved. The
  game would stop with a panic if it didn't.
- The gossip, the rivals' strength, the commands and all that's printed.

Each town is checked as it's made: no home is shared, and whoever vacates one is auctioned before
whoever moves in.
