import ./town { Town }
import ./testing/towns { day_of, move }

test "miles are empty from the yard, between jobs and on the way home" {
  town = Town { jobs: [move(1, "E3", "H3"), move(2, "F3", "J3"), move(3, "J4", "J6")] }
  worked = day_of(town, "+1 +2 -1 -2 +3 -3")
  expect miles(worked, :you) == 2 + 5 + 1 + 2 + 6
  expect empty_miles(worked, :you) == 2 + 1 + 6
  expect miles(worked, :ox) == 0 and empty_miles(worked, :ox) == 0
}

test "the fine starts with the first minute after the window" {
  // The unloading ends at 08:28.
  (due, fine) = each((509, 0), (508, 0), (507, 2), (480, 56))
  expect fines(day_of(Town { jobs: [move(1, "E3", "H3", due: due)] }, "+1 -1"), :you) == fine
}
