# Bids for Moving Day

Every lease in town ends on the same day. You and two computer firms, Ox and Swift, bid for twelve
moves, one at a time. The lowest sealed bid wins, but what a job costs you depends on the jobs
already on your wagon's route, so a loss on one can make the next nearly free. Then the day runs,
with its empty miles and late fines, and the best profit wins.

    stet build
    tmp/main             # a random town
    tmp/main --seed 1    # the same town every time

A town's number also settles the rivals' secrets, so you're told it only as the game ends.

Each job comes with your extra cost, and the route that achieves it:

    --- Job 1 of 12 ---
    Abbott: 5 rooms from H6 to C5, between 09:30 and 12:00.
    Your extra cost is $132 (12 more miles at $11), by this route:
       Miles  To  Time         Work             Aboard
    *      4  H6  09:30-09:50  load 1 Abbott         5
    *      6  C5  10:14-10:34  unload 1 Abbott       0
           2  E5  10:42        home
    Winning it would cheapen job 5 by $66, job 6 by $44, job 7 by $44.
    Gossip says it would cost Ox about $180 and Swift about $180.
    Tie order: You, Ox, Swift.

If that route makes a rival late, or later, you pay the fines that it adds. A line after the
timetable names each such job:

    It holds up Ox: job 3 ends at 14:34 instead of 14:12, adding $38 in fines.

Answer with a bid such as `120`, or `pass`. You can first look around with `jobs`, `quote 7`,
`route` and `map`. `route ox` and `route swift` show a rival's timetable for the jobs that it has
won, and `route you` is the same as `route`. `r` is short for `route`, and capitals don't matter.
`help` has the rules, and `quit` leaves.

A tie goes to the firm with the fewest jobs, and then to the first of you, Ox and Swift. The rivals
guess your rate per mile from your losing bids, and undercut what they think you'll ask. Ox never
works at a loss, while Swift gambles on jobs that make later ones cheap.

## Offers
If a job turns bad, you can offer it to the rivals, once, at any prompt. `offer 1` only looks:

    Without job 1 you save $192 (16 fewer miles at $12), by this route:
    The wagon stays in its yard at E5.
    Handing it over would add about $72 to your cost for job 2, $96 for job 5, $96 for job 7.
    Gossip says it would cost Ox about $126.
    Gossip says it would cost Swift about $66.

The saving is the miles, and every fine that falls, in a day without that job's two stops. It
supposes that the job's old home is still emptied at the time now planned.

The line after the timetable warns you of unsold jobs that would get dearer. A job's rise is your
cheapest fit for it in that supposed day, less its quote now, so a job with no quote yet has none.
Up to three are named: first the job that's up, if it rises, and then the others by the largest
rise, and then by the lower number. If none rises, there's no line.

A rise is only an estimate. The taker may load the offered job sooner or later than you would have,
and its new route may shift its other loadings too. In town 9, after `0`, `pass` and `pass`, you're
warned of $72 more for job 4, but after `offer 1 240` it really costs $132 more. So a job that isn't
named may rise as well.

`offer 1 150` makes the offer. The $150 is your sealed bid, the most that you'll pay:

    The bids: You $150, Ox $132, Swift $101.
    Swift takes over job 1.
    You make $91 on it, so your profit stands at -$1.

If your bid wins, you keep the job and pay nothing. If a rival's does, it takes the job over and you
pay its bid, but you keep your original fee. The taker answers for any fines that it changes by
loading sooner or later than you would have. A rival passes only if it can't fit the job. Either
way, you still have your bid for the job that's up, and the gossip learns nothing. At the end, each
handover is listed after the true costs, and the payments are under "Farmed out" in the books.

## The score
`score`, or `s`, shows who seems to be ahead. It works at any prompt, and changes nothing:

    The score after 1 of 12 jobs:
    Firm   Jobs  Miles  Takings  Profit
    Swift     1      6     $101     $35
    Ox        0      0       $0      $0
    You       0      0      -$1     -$1
    The rivals' profits are guesses from the gossip, since their rates are secret.

A job that was handed over is the taker's. The miles include the drive home. Takings are a firm's
fees, plus what it was paid for taking over jobs, or for you, less what you paid to hand them over.
The profit is what the firm stands to make if no more jobs are sold, after its fines and holdups.
The best comes first, and equal ones go in the order You, Ox, Swift.

Your own profit is exact, and is the one that `route` gives. A rival's true profit would give away
its rate, so its miles are priced at the rate that the gossip guesses. That can be out by up to $4 a
mile, and it moves as the gossip learns, so don't trust a narrow lead.

## What's proved
These proofs are about the figures that the game works out. How it reads your commands, and that it
prints those same figures, are only tested. Nor do the proofs rule out a panic from an overflow or
an index that's out of range.

### Bidding
- The lowest bid wins, and a tie is settled as above. A job that's on offer still counts as yours.
- Only a bid, a pass or an offer with an amount changes the game. A bid or a pass sells one job.
- The job that's up for bids fits every firm's route, whoever has the earlier ones.
- Ox always bids more than a job costs it.
- The bidding ends only when every job is sold, and the books aren't opened before then.

### Secrets
- A rival's bid doesn't depend on yours for the same job, or on another firm's secret rate or
  margin, beyond what earlier bids and the routes have given away. That goes for offers too.
- While the bidding goes on, nothing that you're shown depends on the rivals' secrets, beyond their
  opened bids and their routes. That holds whatever you type, and includes the score and an
  offer's warning.
- Until the game ends, you see the town's jobs and your own rate, but nothing else that comes from
  its number. Once you've quit and been told the number, no line is answered. You can still replay a
  town whose books you've seen.
- The gossip learns only from the opened bids and the routes. Its guess at a firm's rate doesn't
  change when that firm passes or wins, and it learns nothing from an offer.

### Routes
- In every timetable, quoted or run, no wagon carries more than it holds, and none starts to unload
  until the household that lived in that home has been loaded. Each drive and stop takes its full
  time, and no loading starts before its window. Only an offer's saving and its rises suppose that a
  household leaves by itself.
- Each household is loaded once and then unloaded once, by the firm that won it or took it over.
- Wagons never wait for each other forever, and routes are refused only if no timetable could
  follow them.

### Quotes and profits
- A quote is exactly what its timetable adds in miles and fines. Miles are counted from the yard
  through each stop and back, and the fine is $2 for each late minute.
- A quote puts the job's loading and unloading at the cheapest places among the stops that are
  already planned. It keeps those in their order, even if another order would be cheaper.
- A quote's holdups add up to exactly its charge for holding up rivals.
- Every firm's profit starts at $0. A job's winner takes the timetable that it was quoted, and its
  profit changes by its bid less that quote. Nobody else's changes.
- The best profit takes the day.
- The true costs at the end are each firm's own quotes, and for a handover, your saving and the
  taker's quote.

### Offers
- You can offer just the jobs that you've won, and each only once.
- Each such job can be left out of the day, with all other stops in the same order. That day keeps
  the rules of a timetable, except that the job's household leaves by itself, at the time now
  planned. Your saving is exactly the miles and fines by which the two days differ.
- Each rise is your cheapest fit for an unsold job in that day, less its quote now. It's achieved by
  a timetable that keeps the same rules, with the old home emptied at the same time.
- Every job that has a quote still fits in that day. All those that rise are found, and no others,
  in the order given above. That the first three are the ones printed is only tested.
- A rival's cost is its quote for adding the job to that day. It passes only if it can't fit it.
- A handover changes your profit by your saving less the winning bid, the taker's by that bid less
  its cost, and the third firm's not at all. The taker takes the timetable that it was quoted. If
  you keep the job, no route or profit changes.
- An offer never lowers a rival's profit so far, or yours if you bid no more than your saving. It
  may still leave a firm worse placed for the jobs to come.

### The score
- It lists each firm once, with the best profit shown first, and equal ones in the order You, Ox,
  Swift.
- Your profit there is your true one. A rival's is out by exactly its miles times the gossip's
  mistake about its rate, so the firm at the top may not be the true leader.

## What's only tested
- That the greeting, the prompts and the replies are each printed once, in order, and for the game
  that you're playing.
- That the printed figures are the proved ones. Over random games, the tests price each printed
  route from its addresses and times, and compare it with the quote and the job list. They follow
  the printed diary to check the rules of the day and each firm's books, and check the tie order,
  the savings and the true costs that are shown.
- That offers are printed rightly. The tests price the printed route without the job, and compare it
  with the saving, the profit and any fines that the taker is said to pay. After random handovers,
  they follow the diary and add up the books. The job list, `quote` and the map have examples.
- That an offer's warning is printed rightly. Over 60 games, it's compared with a plain model. Over
  100, it's compared with the job list after a real handover, wherever the taker's timing can't
  matter. Nothing bounds how far out it is elsewhere.
- The score's jobs, miles and takings, and its printing. At every prompt of 60 games, the tests
  compare it with the opened bids, the printed routes and the profit that `route` prints.
- The amount that a rival bids in an offer, which is compared with a plain model over 200 games.
- That each holdup is printed, with the right firm, job and times, and that no quote of yours lowers
  a rival's fine. The tests add up the printed lines, and compare them with the rivals' printed
  routes before and after a win.
- The distance between two corners, and that a loading is at the old home and an unloading at the
  new one. The proofs about times, quotes and profits rely on both.
- The counting of empty miles, and that a wagon's limit is 8 rooms.
- That a random town's number is one of too many to guess from its jobs.
- That stops happen as early as they can, which the cheapest quote and the saving rely on. Random
  routes, with and without one of their jobs, are compared with a model that acts out each minute.
  In those tests, leaving out a job never makes a stop later, so no saving is below $0.
- What the gossip makes of a bid, the rivals' strength, the commands and the map.

## What's checked as it runs
- Each town is checked as it's made: no home is shared, and whoever vacates one is auctioned before
  whoever moves in. The proof that the next job fits relies on this. That every seed gives such a
  town is only tested.
- Overflows and indexes that the compiler can't prove safe would stop the game with a panic.
