// Why the wagons always get to the end of routes that can be driven.
part of day

spec fn stops_left(day: Day, routes: ByFirm<Route>) -> Int {
  routes.you.size
    + routes.ox.size
    + routes.swift.size
    - (day.trips.you.size + day.trips.ox.size + day.trips.swift.size)
}

// Whether the firm's wagon could make this stop next.
spec fn can_make(day: Day, firm: Firm, stop: Stop) -> Bool {
  rooms_after(day.trips.of(firm)) + stop.rooms_added() <= wagon_capacity
    and (stop.work == :load or gets_emptied(day, stop.job.to))
}

// Whether every wagon has either finished its route, or can't make its next stop.
spec fn is_stuck(day: Day, routes: ByFirm<Route>) -> Bool {
  every firm: Firm {
    if routes.of(firm).get(day.trips.of(firm).size) is some(stop) { not can_make(day, firm, stop) }
  }
}

spec fn is_as_far_along(day: Day, other: Day) -> Bool {
  every firm: Firm { day.trips.of(firm).size >= other.trips.of(firm).size }
}

// Wagons that can't go on have got at least as far as any timetable could take them.
proof fn gets_as_far(stuck: Day, possible: Day, routes: ByFirm<Route>) {
  require is_set_in(stuck, possible.town, possible.supposed)
  require follows(stuck, routes), follows(possible, routes)
  require is_stuck(stuck, routes)
  claim is_as_far_along(stuck, possible)

  prove every firm: Firm { stuck.trips.of(firm).size >= possible.trips.of(firm).size } by {
    if possible.trips.of(firm).size > 0 {
      makes_visit(stuck, possible, routes, firm, possible.trips.of(firm).size - 1)
    }
  }
}

// All that a visit waits for starts earlier in the possible timetable, so by induction on the time
// it has been done, and the wagon can't be stuck just before this visit.
proof fn makes_visit(stuck: Day, possible: Day, routes: ByFirm<Route>, firm: Firm, at: Int) {
  require is_set_in(stuck, possible.town, possible.supposed)
  require follows(stuck, routes), follows(possible, routes)
  require is_stuck(stuck, routes), 0 <= at < possible.trips.of(firm).size
  claim at < stuck.trips.of(firm).size
  decreases possible.trips.of(firm)[at].starts

  spec trip = possible.trips.of(firm)
  spec visit = trip[at]
  if at > 0 { makes_visit(stuck, possible, routes, firm, at - 1) }
  if stuck.trips.of(firm).size == at {
    prove every other: Firm {
      every i, earlier in possible.trips.of(other) {
        if earlier.ends <= visit.starts {
          i < stuck.trips.of(other).size and stuck.trips.of(other)[i].stop == earlier.stop
        }
      }
    } by {
      makes_visit(stuck, possible, routes, other, i)
    }

    prove visit.stop.work == :load or gets_emptied(stuck, visit.stop.job.to)
    same_stops_same_rooms(stuck.trips.of(firm), trip[..at])
    prove rooms_after(trip[..at + 1]) <= wagon_capacity
    prove rooms_after(trip[..at + 1]) == rooms_after(trip[..at]) + visit.stop.rooms_added()
    prove can_make(stuck, firm, visit.stop)
  }
}

// The wagons get through all their earlier stops. That leaves room for the job, and its home empty.
proof fn finishes_last_job(stuck: Day, earlier: Day, routes: ByFirm<Route>, firm: Firm, job: Job) {
  require is_set_in(stuck, earlier.town, earlier.supposed)
  require follows(stuck, routes), is_stuck(stuck, routes)
  require is_free_for(earlier, firm, job), goes_on_to(earlier, routes, firm, job)
  claim stops_left(stuck, routes) == 0

  gets_as_far(stuck, earlier, routes)

  prove gets_emptied(stuck, job.to)
  spec done = earlier.trips.of(firm).size
  spec trip = stuck.trips.of(firm)
  same_stops_same_rooms(trip[..done], earlier.trips.of(firm))
}

proof fn same_stops_same_rooms(a: [Visit], b: [Visit]) {
  require a.size == b.size, every i, visit in a { visit.stop == b[i].stop }
  claim rooms_after(a) == rooms_after(b)
}

// Without a job, the wagons still get through all their other stops.
proof fn finishes_other_jobs(stuck: Day, earlier: Day, routes: ByFirm<Route>) {
  require stuck.town == earlier.town, thins_out(earlier, routes, stuck.supposed)
  require follows(stuck, routes), is_stuck(stuck, routes)
  claim stops_left(stuck, routes) == 0

  if stuck.supposed is some(left) {
    prove every firm: Firm { stuck.trips.of(firm).size >= routes.of(firm).size } by {
      if earlier.trips.of(firm).size > 0 {
        makes_other_visit(stuck, earlier, routes, left.job, firm, earlier.trips.of(firm).size - 1)
      }
    }
  }
}

// This is the induction of `makes_visit`, on the times of the day that had the job.
proof fn makes_other_visit(
  stuck: Day,
  earlier: Day,
  routes: ByFirm<Route>,
  job: Job,
  firm: Firm,
  at: Int,
) {
  require stuck.town == earlier.town,
    stuck.supposed?.job == job,
    thins_out(earlier, routes, stuck.supposed)
  require follows(stuck, routes), is_stuck(stuck, routes), 0 <= at < earlier.trips.of(firm).size
  claim other_stops(earlier.route(firm)[..at + 1], job).size <= stuck.trips.of(firm).size
  decreases earlier.trips.of(firm)[at].starts

  spec route = earlier.route(firm)
  spec visit = earlier.trips.of(firm)[at]
  spec done = other_stops(route[..at], job)
  if at > 0 { makes_other_visit(stuck, earlier, routes, job, firm, at - 1) }
  keeps_place(route, job, at)
  if visit.stop.job != job and stuck.trips.of(firm).size == done.size {
    prove every other: Firm {
      every i, prior in earlier.trips.of(other) {
        if prior.ends <= visit.starts and prior.stop.job != job {
          any made in stuck.trips.of(other) { made.stop == prior.stop }
        }
      }
    } by {
      makes_other_visit(stuck, earlier, routes, job, other, i)
      keeps_place(earlier.route(other), job, i)
      prove stuck.trips.of(other)[other_stops(earlier.route(other)[..i], job).size].stop
        == prior.stop
    }

    prove visit.stop.work == :load or gets_emptied(stuck, visit.stop.job.to)
    rooms_by_stops(stuck.trips.of(firm), done)
    rooms_by_stops(earlier.trips.of(firm)[..at + 1], route[..at + 1])
    prove rooms_after(earlier.trips.of(firm)[..at + 1]) <= wagon_capacity
    prove rooms_on(done) + visit.stop.rooms_added() == rooms_on(other_stops(route[..at + 1], job))
    prove can_make(stuck, firm, visit.stop)
  }
}

// Says where the stop at this position goes when the job's stops are left out.
proof fn keeps_place(route: [Stop], job: Job, at: Int) {
  require 0 <= at < route.size

  spec done = other_stops(route[..at], job)
  claim other_stops(route[..at + 1], job)
    == if route[at].job == job { done } else { done + [route[at]] }
  claim other_stops(route, job)
    == other_stops(route[..at + 1], job) + other_stops(route[at + 1..], job)
}

proof fn rooms_by_stops(trip: [Visit], route: [Stop]) {
  require trip.size == route.size, every i, visit in trip { visit.stop == route[i] }
  claim rooms_after(trip) == rooms_on(route)
}
