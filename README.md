# Bids for Moving Day

A lowest-bid contest among movers, played a line at a time in a terminal.
