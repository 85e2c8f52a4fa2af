import ./town { Town }
import ./testing/towns { day_of, holdup_town, move, route_in }

test "a job saves a round trip by itself, and nothing if it's on the way" {
  town = Town { jobs: [move(1, "E4", "J1"), move(2, "F3", "I2")] }
  expect OfferPreview.new(day_of(town, "+2 -2"), town.jobs[1]).saving(10) == 140
  expect OfferPreview.new(day_of(town, "+1 +2 -2 -1"), town.jobs[1]).saving(10) == 0
}

test "the saving has your own fines that fall, and your rivals'" {
  town = holdup_town(is_detour: true)
  preview = OfferPreview.new(day_of(town, "+3 -3 +1 -1", "+2 -2"), town.jobs[2])
  expect (preview.fewer_miles, preview.own_fines, preview.rivals_fines) == (2, 4, 32)
  expect preview.saving(9) == 54
}

test "emptying the old home sooner lowers the taker's cost, and doesn't raise your saving" {
  // Ox is late, and waits at B2 until you've emptied it at 08:28. It could do so itself by 08:20.
  town = Town { jobs: [move(1, "B2", "B1"), move(2, "C1", "B2", due: 480)] }
  preview = OfferPreview.new(day_of(town, you: "+1 -1", ox: "+2 -2"), town.jobs[0])
  expect (preview.fewer_miles, preview.own_fines, preview.rivals_fines) == (14, 0, 0)

  found = preview.quote(:ox, 10) else panic("this job fits")
  expect found.day.route(:ox) == route_in(town, "+2 +1 -2 -1")
  expect (found.extra_miles, found.own_fines, found.cost()) == (2, -16, 4)
}

test "a rival can't fit a job if it has no room to load it before it moves someone in" {
  // Ox has to load job 1 before job 2 can move in, and job 2 before job 3 can.
  town = Town { jobs: [move(1, "A1", "A2", 5), move(2, "B1", "A1", 5), move(3, "C1", "B1", 5)] }
  preview = OfferPreview.new(day_of(town, you: "+2 -2", ox: "+3 -3 +1 -1"), town.jobs[1])
  expect preview.quote(:ox, 10) is none
  expect preview.quote(:swift, 10) is not none
}
