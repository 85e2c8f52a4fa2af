import random
import ./leases
import ./testing/towns { day_of, move, routes_in, waiting_town }

fn times(visit: Visit) -> (Int, Int, Int) { (visit.arrives, visit.starts, visit.ends) }

test "a wagon that's early waits for the window to open" {
  town = Town { jobs: [move(1, "E3", "H3", rooms: 3, ready: 540)] }
  expect day_of(town, "+1 -1").trips.you.map(times) == [(488, 540, 552), (564, 564, 576)]
}

test "a wagon can be exactly full, and no fuller" {
  town = Town { jobs: [move(1, "A1", "B1", 5), move(2, "A2", "B2", 3), move(3, "A3", "B3", 4)] }
  expect run(town, routes_in(town, "+1 +2 -1 -2")) is not none
  expect run(town, routes_in(town, "+1 +3 -1 -3")) is none
  expect run(town, routes_in(town, "+1 -1 +3 -3")) is not none
}

test "a wagon waits at the door until a rival has emptied the home" {
  town = waiting_town()
  expect times(day_of(town, you: "+2 -2", swift: "+1 -1").trips.you[1]) == (496, 608, 612)
  expect run(town, routes_in(town, you: "+2 -2")) is none
  expect run(town, routes_in(town, you: "+2 -2 +1 -1")) is none
  expect run(town, routes_in(town, you: "+2 +1 -2 -1")) is not none
}

test "two wagons can't each wait for the other" {
  town = Town {
    jobs: [move(1, "A1", "A2"), move(2, "B1", "B2"), move(3, "C1", "A1"), move(4, "D1", "B1")],
  }

  expect run(town, routes_in(town, you: "+3 -3 +2 -2", ox: "+4 -4 +1 -1")) is none
  expect run(town, routes_in(town, you: "+3 +2 -3 -2", ox: "+4 -4 +1 -1")) is not none
}

data ModelWagon { place: Place, busy_until: Int = 480, rooms: Int = 0, ends: List<Int> = [] }

// Acts out the day a minute at a time, and returns when each firm finishes each of its stops.
// `emptied` has any home that's emptied with no wagon's help, and when.
fn act_out(town: Town, routes: ByFirm<Route>, emptied: (Place, Int)? = none) -> List<List<Int>>? {
  var wagons = Firm.all.map(firm => ModelWagon { place: firm.yard })
  var occupied_until = Map.of(town.jobs, job => (job.from, 9999))
  if emptied is some((home, time)) { occupied_until[home] = time }
  for now in 480..3500 {
    for firm in Firm.all {
      edit wagon = wagons[Int(firm)]
      if now < wagon.busy_until { continue }
      stop = routes.of(firm).get(wagon.ends.size) else continue
      job = stop.job
      goal = if stop.work == :load { job.from } else { job.to }
      if wagon.place != goal {
        if wagon.place.column != goal.column {
          wagon.place.column += (goal.column - wagon.place.column).sign()
        } else {
          wagon.place.row += (goal.row - wagon.place.row).sign()
        }

        wagon.busy_until = now + 4
        continue
      }

      if stop.work == :load {
        if now < job.ready or wagon.rooms + job.rooms > 8 { continue }
        wagon.rooms += job.rooms
        occupied_until[goal] = now + 4 * job.rooms
      } else {
        if now < (occupied_until.get(goal) else 0) { continue }
        wagon.rooms -= job.rooms
      }

      wagon.busy_until = now + 4 * job.rooms
      wagon.ends.push(wagon.busy_until)
    }
  }

  if Firm.all.any(firm => wagons[Int(firm)].ends.size < routes.of(firm).size) { return none }
  wagons.map(wagon => wagon.ends)
}

fn ends_in(day: Day) -> List<List<Int>> {
  Firm.all.map(firm => day.trips.of(firm).map(visit => visit.ends))
}

fn add_anywhere(edit routes: ByFirm<Route>, job: Job, edit rng: random.Rng) {
  edit route = routes.of(Firm.all[rng.below(3)])
  load_at = rng.below(route.size + 1)
  route.insert(rng.between(load_at, min(load_at + 1, route.size)), Stop { work: :unload, job })
  route.insert(load_at, Stop { work: :load, job })
}

test "random routes run just as they do when they're acted out" {
  var driven = 0
  for seed in 0..200 {
    var rng = random.new(seed)
    town = leases.draw_town(edit rng)
    var routes = routes_in(town)
    for job in town.jobs {
      add_anywhere(edit routes, job, edit rng)
      ends = run(town, routes).map(ends_in)
      if ends is none or job.number % 4 == 0 { expect ends == act_out(town, routes) }
      if ends is none { break }
      driven += 1
    }
  }

  expect driven > 800
}

test "without a job, its old home is still emptied at the time that was planned" {
  town = waiting_town()
  day = day_of(town, "+1 -1 +2 -2")
  expect day.trips.you[0].ends == 608
  supposed = day.without(town.jobs[0]) else panic("this job is on a route")
  expect supposed.routes() == routes_in(town, "+2 -2")
  expect supposed.trips.you.map(times) == [(488, 488, 492), (496, 608, 612)]
}

test "a random day without one of its jobs runs as it's acted out, and no stop is later" {
  var checked = 0
  for seed in 0..60 {
    var rng = random.new(seed)
    town = leases.draw_town(edit rng)
    var day = Day.new(town)
    for job in town.jobs {
      var routes = day.routes()
      add_anywhere(edit routes, job, edit rng)
      day = run(town, routes) else continue
    }

    visits = day.trips.you + day.trips.ox + day.trips.swift
    for loading in visits.filter(visit => visit.stop.work == :load) {
      job = loading.stop.job
      [you, ox, swift] = Firm.all.map(firm => day.route(firm).filter(stop => stop.job != job))
        else panic("there are three firms")
      ends = ends_in(day.without(job) else panic("this job is on a route"))
      expect ends == act_out(town, ByFirm { you, ox, swift }, (job.from, loading.ends))
      planned = visits.filter(visit => visit.stop.job != job)
      for at, time in ends[0] + ends[1] + ends[2] { expect time <= planned[at].ends }
      checked += 1
    }
  }

  expect checked > 300
}
