import ./town { Town }
import ./testing/towns { day_of, holdup_town, move, route_in, waiting_town }

fn your_quote(day: Day, number: Int) -> Quote {
  quote(day, :you, 10, day.town.jobs[number - 1]) else panic("this job fits")
}

test "a job costs a round trip by itself, and nothing if it's on the way" {
  town = Town { jobs: [move(1, "E4", "J1"), move(2, "F3", "I2")] }
  expect your_quote(day_of(town), 2).cost() == 140
  on_the_way = your_quote(day_of(town, "+1 -1"), 2)
  expect on_the_way.cost() == 0
  expect on_the_way.day.route(:you) == route_in(town, "+1 +2 -2 -1")
}

test "a job that's on the way still costs a second trip if the wagon is too full" {
  town = Town { jobs: [move(1, "E4", "J1", rooms: 5), move(2, "F3", "I2", rooms: 4)] }
  second_trip = your_quote(day_of(town, "+1 -1"), 2)
  expect second_trip.cost() == 80
  expect second_trip.day.route(:you) == route_in(town, "+1 -1 +2 -2")
}

test "a firm with a low rate takes a detour, where one with a high rate pays a fine" {
  town = Town { jobs: [move(1, "E4", "E1", due: 506), move(2, "E3", "E2", rooms: 3)] }

  // Loading job 2 on the way makes job 1 ten minutes late, and coming back for it adds two miles.
  (rate, extra_miles, own_fines) = each((8, 2, 0), (12, 0, 20))
  found = quote(day_of(town, "+1 -1"), :you, rate, town.jobs[1]) else panic("this job fits")
  expect (found.extra_miles, found.own_fines) == (extra_miles, own_fines)
}

test "a quote includes the fines of a rival that it holds up" {
  town = holdup_town()

  // Ox is only just in time, so it's late by the 8 minutes that job 3 takes on the way to job 1.
  found = your_quote(day_of(town, you: "+1 -1", ox: "+2 -2"), 3)
  expect found.day.route(:you) == route_in(town, "+3 -3 +1 -1")
  expect (found.extra_miles, found.own_fines, found.rivals_fines) == (0, 0, 16)
  expect found.holdups
    == [Holdup { firm: :ox, job: town.jobs[1], ended: 532, ends: 540, added_fine: 16 }]
}

test "there's no quote until someone has been hired to empty the home" {
  town = Town { jobs: [move(1, "E4", "J1"), move(2, "F3", "E4")] }
  expect quote(day_of(town), :you, 10, town.jobs[1]) is none
  expect quote(day_of(town, ox: "+1 -1"), :you, 10, town.jobs[1]) is not none
}

test "a quote in a supposed day has the old home emptied as planned, unless it loads that job" {
  town = waiting_town()
  supposed = day_of(town, "+1 -1").without(town.jobs[0]) else panic("this job is on a route")
  moving_in = your_quote(supposed, 2)
  expect moving_in.day.trips.you[1].starts == 608 and moving_in.own_fines == 24
  expect your_quote(supposed, 1).day.supposed is none
}
