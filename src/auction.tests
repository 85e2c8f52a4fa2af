fn winner(you: Bid?, ox: Bid?, swift: Bid?, jobs: [Int; 3] = [0, 0, 0]) -> (Firm, Bid) {
  lowest_bid(Bids { you, ox, swift }, ByFirm { you: jobs[0], ox: jobs[1], swift: jobs[2] })
}

test "the lowest bid wins, however many jobs its firm has" {
  expect winner(49, 50, 51, [9, 0, 0]) == (:you, 49)
  expect winner(Int.max_value(), 50, 0) == (:swift, 0)
  expect winner(none, 50, 51) == (:ox, 50)
}

test "a tie goes to the firm with the fewest jobs, and then to the one listed first" {
  expect winner(50, 50, 50) == (:you, 50)
  expect winner(50, 50, 50, [1, 0, 0]) == (:ox, 50)
  expect winner(50, 50, 50, [1, 1, 0]) == (:swift, 50)
  expect winner(50, 50, 51, [2, 1, 0]) == (:ox, 50)
  expect winner(none, 50, 50, [0, 2, 1]) == (:swift, 50)
}

test "a rival that passes never wins, even if it's first in the tie order" {
  expect winner(150, 134, none, [1, 1, 0]) == (:ox, 134)
  expect winner(0, none, 0, [1, 0, 0]) == (:swift, 0)
  expect winner(Int.max_value(), none, none, [1, 0, 0]) == (:you, Int.max_value())
}
