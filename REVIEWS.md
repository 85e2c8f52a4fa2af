# Reviews

## 2027-01-09, at 28bd71f: no bug found

### What was tried
- 3,000 whole games in towns 0 to 599, against a separate model of the rules. They had some 48,000
  scores, 12,000 offers, 8,000 handovers and 3,000 ties, with holdups, passes and costs below $0.
  The model checked quotes, timetables, savings, the gossip, the rivals' bids, winners, the score,
  the diary and the books, and never disagreed.
- 20,000 more towns, half with random 64-bit numbers, with the largest bid in sales and in offers,
  including offers that both rivals passed. None panicked.
- The ticket's seven cases and README.md's examples, which print as given.
- Odd lines: blank, tabs, CR LF, bytes that aren't UTF-8, signs, commas, extra words, a bid that's
  $1 too large, a line of 200 MB (1.5 s), and the game piped into itself. Also bad seeds, input
  that's closed or a folder, and output to a full disk.

### For the owner to decide
Both of these are deliberate, and NOTES.md gives them, but they can hurt a player.

1. **The score can say that you lead when you're well behind.** In town 562, bid 190, 150, 250, 170,
   190, 155, 130, 130, 175, 163 and 453, and then type `score`. It shows You $78, Ox $36 and
   Swift -$13, but Ox really has $144. Play safe with `pass`, and Ox takes the day by $66. In 600
   games with a player who heeds the gossip, the score after 11 jobs had the wrong firm on top in
   63, and was wrong about whether you lead in 32. It can also show Ox at a loss, though README.md
   says that Ox never works at one: town 243, after 155, 106, 90, 58, 175, 106, 106, 310, 508, 164
   and 46, shows -$31 for a true $69. The line under the table says that these are guesses, but not
   how far out they can be. Is that a fair enough idea of who's ahead?
2. **A quote never reorders the stops that are planned, so it can be far above the cheapest
   route.** In town 37, bid 0 twice, and job 3 is quoted at $410. Loading 3, loading 1, unloading 3,
   loading 2, unloading 1 and unloading 2 would add just $6. The quote's route does achieve its
   cost, and the rivals have the same limit, but a player who sees the better route can't take it.
   After two such wins, another order was cheaper in 65 of 500 towns. Should firms be able to
   replan?
