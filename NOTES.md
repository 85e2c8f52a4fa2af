# Notes

## Open questions about the spec
- **Who pays when one firm holds up another?** A wagon may have to wait for a rival to empty a home,
  so a rival's later win could spoil a quote that you've already bid on. The spec says that a quote
  is achieved, so the firm that causes a delay pays the fines that it adds to the others, as part of
  its own quote. The price of that choice is that the day holds no nasty surprise for you.
- **Does a quote have to be the cheapest route of all?** It's read here as the cheapest way to fit
  the job's two stops among those already planned, which keep their order.

## Rules that must always hold
1. The lowest bid wins. A tie goes to the firm with the fewest jobs, and then to the one listed first.
2. Bids are sealed: no rival sees my bid before it makes its own, and none is told my rate per mile.
3. No wagon carries more than it holds.
4. No wagon unloads into a home until the household that lived there has been loaded.
5. A quoted extra cost comes with a route that achieves it. If I win, my profit changes by my bid
   less that quote, and nothing that a rival does later changes it.
6. Every household gets moved, once, by the firm that won its job. Wagons never wait for each other
   forever.
