# Bids for Moving Day

Every lease in town ends on the same day. You and two computer firms, Ox and Swift, bid for twelve
moves, one at a time. The lowest sealed bid wins, but what a job costs you depends on the jobs
already on your wagon's route, so a loss on one can make the next nearly free. Then the day runs,
with its empty miles and late fines, and the best profit wins.

    stet build
    tmp/main             # a random town
    tmp/main --seed 1    # the same town every time

A town's number also settles the rivals' secrets, so you're told it only as the game ends.

Each job comes with your extra cost, and the route that achieves it:

    --- Job 1 of 12 ---
    Abbott: 5 rooms from H6 to C5, between 09:30 and 12:00.
    Your extra cost is $132 (12 more miles at $11), by this route:
       Miles  To  Time         Work             Aboard
    *      4  H6  09:30-09:50  load 1 Abbott         5
    *      6  C5  10:14-10:34  unload 1 Abbott       0
           2  E5  10:42        home
    Winning it would cheapen job 5 by $66, job 6 by $44, job 7 by $44.
    Gossip says it would cost Ox about $180 and Swift about $180.
    Tie order: You, Ox, Swift.

If that route makes a rival late, or later, you pay the fines that it adds. A line after the
timetable names each such job:

    It holds up Ox: job 3 ends at 14:34 instead of 14:12, adding $38 in fines.

Answer with a bid such as `120`, or `pass`. You can first look around with `jobs`, `quote 7`,
`route` and `map`. `route ox` and `route swift` show a rival's timetable for the jobs that it has
won, and `route you` is the same as `route`. `r` is short for `route`, and capitals don't matter.
`help` has the rules, and `quit` leaves.

A tie goes to the firm with the fewest jobs, and then to the first of you, Ox and Swift. The rivals
guess your rate per mile from your losing bids, and undercut what they think you'll ask. Ox never
works at a loss, while Swift gambles on jobs that make later ones cheap.

## Offers
If a job turns bad, you can offer it to the rivals, once, at any prompt. `offer 1` only looks:

    Without job 1 you save $192 (16 fewer miles at $12), by this route:
    The wagon stays in its yard at E5.
    Gossip says it would cost Ox about $126.
    Gossip says it would cost Swift about $66.

The saving is the miles, and every fine that falls, in a day without that job's two stops. It
supposes that the job's old home is still emptied at the time now planned.

`offer 1 150` makes the offer. The $150 is your sealed bid, the most that you'll pay:

    The bids: You $150, Ox $132, Swift $101.
    Swift takes over job 1.
    You make $91 on it, so your profit stands at -$1.

If your bid wins, you keep the job and pay nothing. If a rival's does, it takes the job over and you
pay its bid, but you keep your original fee. The taker answers for any fines that it changes by
loading sooner or later than you would have. A rival passes only if it can't fit the job. Either
way, you still have your bid for the job that's up, and the gossip learns nothing. At the end, each
handover is listed after the true costs, and the payments are under "Farmed out" in the books.

## The score
`score`, or `s`, shows who seems to be ahead. It works at any prompt, and changes nothing:

    The score after 1 of 12 jobs:
    Firm   Jobs  Miles  Takings  Profit
    Swift     1      6     $101     $35
    Ox        0      0       $0      $0
    You       0      0      -$1     -$1
    The rivals' profits are guesses from the gossip, since their rates are secret.

A job that was handed over is the taker's. The miles include the drive home. Takings are a firm's
fees, plus what it was paid for taking over jobs, or for you, less what you paid to hand them over.
The profit is what the firm stands to make if no more jobs are sold, after its fines and holdups.
The best comes first, and equal ones go in the order You, Ox, Swift.

Your own profit is exact, and is the one that `route` gives. A rival's true profit would give away
its rate, so its miles are priced at the rate that the gossip guesses. That can be out by up to $4 a
mile, and it moves as the gossip learns, so don't trust a narrow lead.

## What's proved
- The lowest bid wins, with ties settled as above, by the number of jobs that each firm has. A job
  that's on offer still counts as yours.
- The rivals' bids don't depend on the bid that you make for the same job, or on another firm's
  secret rate or margin, beyond what its earlier bids and its route have given away. That goes for
  offers too.
- Nor do the greeting, the prompts or the reply to any line that leaves the bidding going depend on
  the rivals' secrets or the town's number, beyond their opened bids and their routes. The gossip
  hears each job's opened bids, and learns only from those and the routes. A pass or a win doesn't
  change its guess, and nor does an offer.
- A game prints nothing but its greeting, prompts, replies and the farewell that gives the town's
  number. No line is answered after the farewell.
- Answering a line changes the game only if it's read as a bid or a pass, and then one job is sold,
  or as an offer with an amount. You can offer just the jobs that you've won, and each only once.
- The books are opened only when the bidding is over.
- In every timetable, quoted or run, no wagon carries more than it holds, and none starts to unload
  until the household that lived in that home has been loaded. Each drive and stop takes its full
  time, and no loading starts before its window. The same holds of the day that a saving supposes,
  except that the offered job's household leaves by itself, at the time now planned.
- The job that's up for bids fits every firm's route, whoever won or took over the earlier ones. The
  bidding ends only when every job is sold, and each household is then loaded once and unloaded
  once, by the firm that won it, or else took it over.
- Wagons never wait for each other forever, and routes are refused only if no timetable could
  follow them.
- A quote is exactly what its timetable adds in miles and fines. Miles are counted from the yard
  through each stop and back, and the fine is $2 for each late minute. That timetable is the old
  routes with the job's loading and then its unloading put in, at the cheapest places that can be
  timed.
- A quote's holdups add up to exactly its charge for holding up rivals.
- Every firm's profit starts at $0. The winner takes the timetable that it was quoted. Its profit
  changes by its bid less that quote, at its own rate, and nobody else's changes. The best profit
  takes the day.
- Any job that you may offer can be left out of the day, with all other stops in the same order.
  Your saving is exactly the miles and fines by which the two days differ. A rival's cost is its
  quote in that supposed day, and it passes only if no fit can be driven.
- A handover changes your profit by that saving less the winning bid, the taker's by that bid less
  its cost, and the third firm's not at all. The taker takes the timetable that it was quoted. If
  you keep the job, no route or profit changes.
- No rival is ever the worse for an offer, and nor are you if you bid no more than your saving.
- The true costs that are kept for the end are each firm's own quotes, and for a handover, your
  saving and the taker's quote.
- Ox always bids more than a job costs it.
- The score lists each firm once, by the profits that it shows, with ties as above. Your profit
  there is your true one. A rival's is out by exactly its miles times the gossip's mistake about its
  rate. Like any screen, the score changes nothing and doesn't depend on the rivals' secrets.

The proofs about secrets cover any command or mistake that's added later. They don't stop you from
replaying a seed whose books you've seen. All the proofs are about calls that return, so they don't
rule out a panic from an overflow or an index that's out of range.

## What's only tested
- That the greeting, the prompts and the replies are each printed once, in order, and for the game
  that you're playing.
- That the printed figures are the proved ones. Over random games, the tests price each printed
  route from its addresses and times, and compare it with the quote and the job list. They follow
  the printed diary to check the rules of the day and each firm's books, and check the tie order,
  the savings and the true costs that are shown.
- That offers are printed rightly. The tests price the printed route without the job, and compare it
  with the saving, the profit and any fines that the taker is said to pay. After random handovers,
  they follow the diary and add up the books. The job list, `quote` and the map have examples.
- The score's jobs, miles and takings, and its printing. At every prompt of 60 games, the tests
  compare it with the opened bids, the printed routes and the profit that `route` prints.
- The amount that a rival bids in an offer, which is compared with a plain model over 200 games.
- That each holdup is printed, with the right firm, job and times, and that no quote of yours lowers
  a rival's fine. The tests add up the printed lines, and compare them with the rivals' printed
  routes before and after a win.
- The distance between two corners, and that a loading is at the old home and an unloading at the
  new one. The proofs about times, quotes and profits rely on both.
- The counting of empty miles, and that a wagon's limit is 8 rooms.
- That a random town's number is one of too many to guess from its jobs.
- That stops happen as early as they can, which the cheapest quote and the saving rely on. Random
  routes, with and without one of their jobs, are compared with a model that acts out each minute.
  In those tests, leaving out a job never makes a stop later, so no saving is below $0.
- What the gossip makes of a bid, the rivals' strength, the commands and the map.

## What's checked as it runs
- Each town is checked as it's made: no home is shared, and whoever vacates one is auctioned before
  whoever moves in. The proof that the next job fits relies on this. That every seed gives such a
  town is only tested.
- Overflows and indexes that the compiler can't prove safe would stop the game with a panic.
