# Reviews

## 2027-01-09, at 28bd71f: no bug found

### What was tried
- 3,000 whole games in towns 0 to 599, against a separate model of the rules. They had some 48,000
  scores, 12,000 offers, 8,000 handovers and 3,000 ties, with holdups, passes and costs below $0.
  The model checked quotes, timetables, savings, the gossip, the rivals' bids, winners, the score,
  the diary and the books, and never disagreed.
- 20,000 more towns, half with random 64-bit numbers, with the largest bid in sales and in offers,
  including offers that both rivals passed. None panicked.
- The ticket's seven cases and README.md's examples, which print as given.
- Odd lines: blank, tabs, CR LF, bytes that aren't UTF-8, signs, commas, extra words, a bid that's
  $1 too large, a line of 200 MB (1.5 s), and the game piped into itself. Also bad seeds, input
  that's closed or a folder, and output to a full disk.

### For the owner to decide
Both of these are deliberate, and NOTES.md gives them, but they can hurt a player.

1. **The score can say that you lead when you're well behind.** In town 562, bid 190, 150, 250, 170,
   190, 155, 130, 130, 175, 163 and 453, and then type `score`. It shows You $78, Ox $36 and
   Swift -$13, but Ox really has $144. Play safe with `pass`, and Ox takes the day by $66. In 600
   games with a player who heeds the gossip, the score after 11 jobs had the wrong firm on top in
   63, and was wrong about whether you lead in 32. It can also show Ox at a loss, though README.md
   says that Ox never works at one: town 243, after 155, 106, 90, 58, 175, 106, 106, 310, 508, 164
   and 46, shows -$31 for a true $69. The line under the table says that these are guesses, but not
   how far out they can be. Is that a fair enough idea of who's ahead?
2. **A quote never reorders the stops that are planned, so it can be far above the cheapest
   route.** In town 37, bid 0 twice, and job 3 is quoted at $410. Loading 3, loading 1, unloading 3,
   loading 2, unloading 1 and unloading 2 would add just $6. The quote's route does achieve its
   cost, and the rivals have the same limit, but a player who sees the better route can't take it.
   After two such wins, another order was cheaper in 65 of 500 towns. Should firms be able to
   replan?

## 2027-01-09, at 2da78d4: a second look, and no bug found

### What was tried
This looked where the review above didn't. Its two questions still stand.
- 2,000 games in towns 1,000 to 2,999, with 3,800 handovers, comparing the screens at every job:
  - 24,000 maps, by each street and label, against the quoted route.
  - 288,000 replies to `quote N`, against the job list and who has each job. All 15,000 "Suppose
    that you win" routes that were put to the test came true, and "Winning it would cheapen" agreed.
  - The waits, late minutes and loads in timetables, and the diary's order, waits and empty miles.
  - Offering a job twice, and when the prompt lists `offer N`. No reply took much over 0.1 s.
- 4,000 more games, following each "it pays $N of your fines" into the routes and your "Holdups" in
  the books. They always added up. That row can be below $0 though you held nobody up, when a taker
  lowers your fines, but it costs you nothing.
- Nine ways to play, in 1,000 towns each, looking for one that beats the rivals for free. They
  included wild bids to mislead the gossip, and winning jobs just to offer them. The best took a
  third of the days.
- The longest days, by twelve bids of 0 in 4,000 towns. Of those, 60 pass midnight, and the diary
  stays in order. Town 47 ends at 26:24.
- 200 random towns, finished or left early, and replayed by the number given. Each was the same.
- A real terminal, with Ctrl-D within a line, Ctrl-C, arrow keys, pasted bids, and a stop and resume.
  Also input that comes a byte at a time, a byte order mark, NUL, wide digits, leading zeros, and
  other ways to write `--seed`.

### For the owner to decide
README.md names this gap, so it isn't a bug, but it can hurt a player.

1. **`offer N` doesn't show what a handover would do to your other costs, even for the job that's
   up.** In town 2617, bid 0. Job 2 would now cost you $24. `offer 1` shows a saving of $288, and
   `offer 1 288` makes you $58, but job 2 then costs you $240. Had you kept job 1, a bid of $102
   would have won job 2 and made you $78. In 1,078 of 3,875 random handovers, all bid at the saving,
   the job that was up rose by more than the handover made. A sale has "Winning it would cheapen…".
   Should an offer have a line that says what it would make dearer?
