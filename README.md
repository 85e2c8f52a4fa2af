# Bids for Moving Day

This is a bidding game for one player, in a terminal. Every lease in town ends on the same day, and
you and two computer firms, Ox and Swift, bid for twelve moves, one at a time. The lowest sealed bid
wins. What a job costs you depends on the jobs that are already on your wagon's route, so a loss on
one can make the next nearly free. When all twelve are sold, the day runs, with its empty miles and
late fines, and the best profit wins.

## A first game
Build the game, and start it in town 4. This whole section follows that one game.

    stet build
    tmp/main --seed 4

After a list of the town's jobs, you're shown the first one with your *quote*, which is what it
would add to your costs. The route that achieves the quote has stars beside the job's two stops.

    --- Job 1 of 12 ---
    Abbott: 4 rooms from I1 to G2, between 08:30 and 10:15.
    Your extra cost is $192 (16 more miles at $12), by this route:
       Miles  To  Time         Work             Aboard
    *      8  I1  08:32-08:48  load 1 Abbott         4
    *      3  G2  09:00-09:16  unload 1 Abbott       0
           5  E5  09:36        home
    Winning it would cheapen job 5 by $96, job 7 by $96, job 10 by $96.
    Gossip says it would cost Ox about $140 and Swift about $60.
    Tie order: You, Ox, Swift.
    Your bid for job 1? (dollars, pass, jobs, quote N, route, map, help)

Type `100` to bid $100. That wins the job, but at a loss:

    The bids: You $100, Ox $132, Swift $128.
    You win job 1.
    You lose $92 on it, so your profit stands at -$92.

Job 2 is now up for bids, but you can first try to be rid of job 1. Type `offer 1`, which only shows
what you'd save:

    Without job 1 you save $192 (16 fewer miles at $12), by this route:
    The wagon stays in its yard at E5.
    Handing it over would add about $72 to your cost for job 2, $96 for job 5, $96 for job 7.
    Gossip says it would cost Ox about $126.
    Gossip says it would cost Swift about $66.

Type `offer 1 150` to offer the job to the rivals, and pay at most $150:

    The bids: You $150, Ox $132, Swift $101.
    Swift takes over job 1.
    You make $91 on it, so your profit stands at -$1.

Type `score` to see who seems to be ahead:

    The score after 1 of 12 jobs:
    Firm   Jobs  Miles  Takings  Profit
    Swift     1      6     $101     $35
    Ox        0      0       $0      $0
    You       0      0      -$1     -$1
    The rivals' profits are guesses from the gossip, since their rates are secret.

Now type `pass` eleven times. The game prints a diary of the day, what each job would really have
cost each firm, and the firms' books. It ends with this line:

    Ox takes the day, with a profit of $346.

Run `tmp/main` by itself for a random town. A town's number replays the whole game, including the
rivals' secrets, so you're told it only as the game ends.

## How to play
You can type any of these at any prompt, in capitals or not. A line that isn't understood costs you
nothing.

| Type | To |
|-|-|
| `120` | bid $120 for the job that's up. Any whole number from 0 up will do, even below cost. |
| `pass` or `p` | leave this job to the rivals, who always bid for it. |
| `jobs` or `j` | list the jobs, with who has them or what they'd cost you now. |
| `quote 7` | see the route behind job 7's cost. |
| `offer 3` | see what you'd save without your job 3. |
| `offer 3 90` | offer job 3 to the rivals, and pay at most $90. |
| `route` or `r` | see your route and your profit so far. `route you` does the same. |
| `route ox`, `route swift` | see a rival's route. |
| `map` or `m` | draw your route with this job, and the jobs to come. |
| `score` or `s` | see who seems to be ahead. |
| `help` or `h` | read the rules. |
| `quit` | leave without running the day. Nothing is saved. |

### Bidding
The winner is paid what it bid. A tie goes to the firm with the fewest jobs, and then to the first
of you, Ox and Swift.

Every route is public, and all three bids are opened after each job, but each firm's rate per mile
is secret until the end. The *gossip* guesses those rates from the losing bids. The rivals hear the
same gossip as you, and undercut what they think you'll ask. Ox never works at a loss, while Swift
gambles on jobs that make later ones cheap.

### Quotes
Each firm has one wagon, which holds 8 rooms of furniture. It pays for every mile, including the
drive home, and is fined $2 for each minute that a job is late. Nobody can move into a home until
its old household has been loaded, so a job has no quote until the one that it waits for is sold.

A quote puts the job's two stops at the cheapest places among those that you already have. It keeps
those in their order, even if another order would be much cheaper. The rivals have the same limit.

If your new route makes a rival late, or later, that's a *holdup*, and your quote includes the fines
that it adds. To see one, start town 18, and type `0` and then `pass` three times. Job 5 has this
line after its route:

    It holds up Ox: job 3 ends at 14:34 instead of 14:12, adding $38 in fines.

### Offers
You may offer each job that you've won to the rivals, once. The amount is your sealed bid. If it
wins, you keep the job and pay nothing. If a rival's bid wins, there's a *handover*: that rival, the
*taker*, does the job, and you pay its bid but keep your original fee. A rival passes only if it
can't fit the job. Either way, you still have your bid for the job that's up, and the gossip learns
nothing.

An offer is priced from a *supposed day*. That's the day as it's now planned, without the job's two
stops, but supposing that its old home is still emptied at the same time. Your *saving* is the miles
that you no longer drive, and every fine that falls, including the rivals'. The taker answers for
any fines that it changes by loading sooner or later than you would have.

`offer N` also warns you of unsold jobs that would get dearer. A job's *rise* is your quote for it
in the supposed day, less your quote now, so a job with no quote yet has none. Up to three are
named: first the job that's up, if it rises, and then the others by the largest rise, with the lower
number first in a tie. If none rises, there's no warning.

A rise is only an estimate, and nothing bounds how far out it can be. The taker may load the offered
job sooner or later than you would have, and may shift its other loadings too. In town 9, after `0`,
`pass` and `pass`, `offer 1` warns you of $72 more for job 4, but after `offer 1 240` it really
costs $132 more. So a job that isn't named may rise as well.

### The score
The score shows what each firm stands to make if no more jobs are sold, after its fines and holdups.
The best profit comes first, and equal ones go in the order You, Ox, Swift. Takings are a firm's
fees, plus what it was paid for handovers, or for you, less what you paid for them.

Your own profit is exact. A rival's true profit would give away its rate, so its miles are priced at
the rate that the gossip guesses. That can be out by up to $4 a mile, and it moves as the gossip
learns. So the firm at the top may not be the true leader, and you shouldn't trust a narrow lead.

## What's proved, and what's only tested
`stet prove` proves rules about the figures that the game works out, for every town and every way of
playing. `stet test --scripts` tries the rest on examples and on random games.

**Bidding.** It's proved that:
- The lowest bid wins, with ties settled as above. A job that's on offer still counts as yours.
- A bid or a pass sells one job, and an offer with an amount is the only other way to change the
  game. The bidding ends, and the books are opened, only when every job is sold.
- The job that's up always fits every firm's route, and Ox always bids more than it costs Ox.

How much the rivals bid, how well they play and what the gossip makes of a bid are only tested.

**Secrets.** It's proved that:
- A rival's bid, even in an offer, doesn't depend on yours for the same job. Nor does it depend on
  another firm's secrets, beyond what the earlier bids and the routes have given away.
- Whatever you type during the bidding, nothing that you're shown depends on the rivals' secrets or
  on the town's number, beyond the jobs, your own rate, the opened bids and the routes.
- No line is answered once you've quit and been told the number, though you can replay the town.
- The gossip learns only from the opened bids and the routes. It learns nothing from an offer, and
  nothing about a firm that passes or wins.

That a random town's number is one of too many to guess from its jobs is only tested.

**Routes.** It's proved that:
- No wagon carries more than it holds, or unloads into a home before its old household is loaded.
  The one exception is the offered job's old home, in a supposed day.
- Each drive and stop takes its full time, and no loading starts before its window.
- Each household is loaded once and then unloaded once, by the firm that won it or took it over.
- Wagons never wait for each other forever, and a route is refused only if it can't be driven.

It's only tested that each stop is made as early as it can be, which the cheapest quote and the
saving rely on, and that no saving is below $0. So are the count of empty miles, that the limit is 8
rooms, and two things that these proofs rely on: the distance between two corners, and that a
loading is at the old home and an unloading at the new one.

**Quotes and profits.** It's proved that:
- A quote is exactly what its route adds in miles and fines, and its holdups add up to its charge
  for them. No other places for its two stops are cheaper, if the other stops keep their order.
- Every profit starts at $0. A winner takes the route that it was quoted, and its profit changes by
  its bid less that quote. Nobody else's changes, and the best profit takes the day.
- The true costs at the end are each firm's own quotes, and for a handover, your saving and the
  taker's quote.

That each holdup names the right job and times, and that no quote of yours lowers a rival's fine,
are only tested.

**Offers.** It's proved that:
- You can offer just the jobs that you've won, each only once, and each has a supposed day. Your
  saving is exactly the miles and fines by which that differs from the planned day.
- Every job that has a quote still has one in the supposed day. All those that rise are found, and
  no others, in the order given above, and each rise has a route that achieves it there.
- A rival's cost is its quote in the supposed day, and it passes only if it can't fit the job.
- In a handover, the taker takes the route that it was quoted. You gain your saving less the winning
  bid, the taker gains that bid less its cost, and the third firm gains nothing. If you keep the
  job, no route or profit changes.
- An offer never lowers a rival's profit so far, or yours if you bid no more than your saving. It
  may still leave a firm worse placed for the jobs to come.

That the first three rises are the ones printed is only tested. So is that they come true in a real
handover, and only where the taker's timing can't matter.

**The score.** It's proved that each firm is listed once, in the order given above, and that your
profit is your true one. A rival's is out by exactly its miles times the gossip's mistake about its
rate. The columns of jobs, miles and takings are only tested.

**Reading and printing** are only tested. That covers your commands, the map, that each prompt and
reply is printed once, in order and for your game, and that the printed figures are the proved ones.
For those, the tests price the printed routes and follow the printed diary, as a player could.

**Two things are checked as the game runs,** and would stop it with a panic. One is any overflow or
index that the compiler can't prove safe. The other is that a new town has no shared home, and sells
the job that vacates a home before the one that moves in. The proof that the job that's up always
fits relies on that, and it's only tested that every number gives such a town.

## Finding your way in the code
Start with src/main.stet, which passes each line to replies.stet. game.stet holds the secrets, and
market.stet holds all that's public. day.stet times the routes, and explains the supposed day. What
the player reads is in screens.stet, screens/ and report.stet, and the longer proofs are in
src/proofs/. Each module's tests are beside it, and the helpers that they share are in src/testing/.
NOTES.md has the rules that must always hold, and the smaller ones that this page leaves out.
