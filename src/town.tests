import ./testing/towns { at, move }

test "wagons keep to the streets" {
  expect miles_between(at("A1"), at("J6")) == 14
  expect miles_between(at("D2"), at("B5")) == 5
}

test "a household may move into a home that an earlier job vacates" {
  expect can_all_move([move(1, "A1", "B1"), move(2, "C1", "A1")])
  expect not can_all_move([move(1, "A1", "B1"), move(2, "B1", "C1")])
}

test "homes aren't shared, everyone moves, and jobs are numbered in order" {
  expect not can_all_move([move(1, "A1", "B1"), move(2, "A1", "C1")])
  expect not can_all_move([move(1, "A1", "B1"), move(2, "C1", "B1")])
  expect not can_all_move([move(1, "A1", "A1")])
  expect not can_all_move([move(2, "A1", "B1")])
}
