// Runs the three wagons' routes together, since one may have to wait for another to empty a home.
//
// A day is either real or supposed. In a real day, the wagons empty every home that's moved into.
// An offer is priced from a day without the offered job, but another household may be waiting for
// that job's old home, and would wait forever. So that day supposes that the job's household leaves
// by itself, at the time when you'd have loaded it. Every other rule holds as usual.
//
// Adding another job to a supposed day gives a supposed day. Adding the offered job itself, as its
// taker does, gives a real one. Only a real day is ever run.
import ./firms { ByFirm, Firm }
import ./town {
  Job, Place, Town, day_starts, miles_between, minutes_per_mile, minutes_per_room, wagon_capacity,
}

part proofs/day

pub type Work = load | unload
pub data Stop { work: Work, job: Job }
pub type Route = List<Stop>

// A stop with its times. `miles` is the drive that leads to it.
pub data Visit { stop: Stop, miles: Int, arrives: Int, starts: Int, ends: Int }

// The household that a supposed day takes to leave by itself, and the time by which it has left.
pub data Departure { job: Job, time: Int }

// A timetable for all three wagons, which may be real or supposed.
pub type Day {
  pub readonly town: Town,
  pub readonly trips: ByFirm<List<Visit>>,
  pub readonly supposed: Departure?,  // A real day has none.
}
  // No wagon carries more than it holds.
  claim every firm: Firm { stays_within_capacity(@trips.of(firm)) }
  // A wagon drives to one stop at a time, so its visits happen in the order in which they're
  // listed. Each takes its full time, and no loading starts before its window opens.
  claim every firm: Firm { keeps_time(firm, @trips.of(firm)) }
  // No wagon starts to unload until everyone who lived in that home has been loaded, or is supposed
  // to have left.
  claim every firm: Firm {
    every visit in @trips.of(firm) {
      every tenant in @town.jobs {
        if visit.stop.work == :unload and tenant.from == visit.stop.job.to {
          is_loaded_by(@trips, tenant, visit.starts)
            or (@supposed is some(left) and left.job == tenant and left.time <= visit.starts)
        }
      }
    }
  }

spec fn stays_within_capacity(trip: [Visit]) -> Bool {
  every done in 0..=trip.size {
    trip[..done].sum(visit => match visit.stop.work {
      :load => Int(visit.stop.job.rooms)
      :unload => -visit.stop.job.rooms
    }) <= wagon_capacity
  }
}

spec fn keeps_time(firm: Firm, trip: [Visit]) -> Bool {
  every i, visit in trip {
    origin = if i == 0 { firm.yard } else { trip[i - 1].stop.place() }
    leaves = if i == 0 { day_starts } else { trip[i - 1].ends }
    visit.miles == miles_between(origin, visit.stop.place())
      and visit.arrives == leaves + visit.miles * minutes_per_mile
      and day_starts <= visit.arrives <= visit.starts
      and visit.ends == visit.starts + visit.stop.job.rooms * minutes_per_room
      and (visit.stop.work == :unload or visit.starts >= visit.stop.job.ready)
  }
}

spec fn is_loaded_by(trips: ByFirm<List<Visit>>, job: Job, time: Int) -> Bool {
  any firm: Firm {
    any visit in trips.of(firm) {
      visit.stop.work == :load and visit.stop.job == job and visit.ends <= time
    }
  }
}

pub fn Stop.place(self) -> Place {
  if @work == :load { @job.from } else { @job.to }
}

pub fn Stop.rooms_added(self) -> Int {
  if @work == :load { @job.rooms } else { -@job.rooms }
}

// Returns the day on which nobody has any work.
pub fn Day.new(town: Town, supposed: Departure? = none) -> Day {
  Day { town, trips: ByFirm { you: [], ox: [], swift: [] }, supposed }
}

pub fn Day.route(self, firm: Firm) -> Route { @trips.of(firm).map(visit => visit.stop) }

pub fn Day.routes(self) -> ByFirm<Route> {
  ByFirm { you: @route(:you), ox: @route(:ox), swift: @route(:swift) }
}

// Returns what the day still supposes once a wagon loads this job.
pub fn Day.supposed_after_loading(self, job: Job) -> Departure? {
  if @supposed?.job == job { none } else { @supposed }
}

// Makes each stop as early as it can be made. Returns none if a wagon would be overloaded, or would
// wait forever for a home to be emptied.
pub fn run(town: Town, routes: ByFirm<Route>, supposed: Departure? = none) -> Day? {
  claim if result is some(day) {
    is_set_in(day, town, supposed) and every firm: Firm { day.route(firm) == routes.of(firm) }
  }

  // Routes are refused only if no timetable at all could follow them.
  claim every possible: Day {
    if is_set_in(possible, town, supposed) and possible.routes() == routes { result is not none }
  }

  // A wagon that ends its route empty can go on to any job whose new home gets emptied.
  claim every earlier: Day, firm: Firm, job: Job {
    if is_set_in(earlier, town, supposed)
        and is_free_for(earlier, firm, job)
        and goes_on_to(earlier, routes, firm, job) {
      result is not none
    }
  }

  // The routes of a day can still be driven without one of its jobs.
  claim every earlier: Day {
    if earlier.town == town and thins_out(earlier, routes, supposed) { result is not none }
  }

  // It never goes on waiting.
  claim terminates

  var day = Day.new(town, supposed)
  while day.advance(routes) {
    decreases stops_left(day, routes)
  }

  prove every possible: Day {
    if is_set_in(possible, town, supposed) and follows(possible, routes) {
      is_as_far_along(day, possible)
    }
  } by {
    gets_as_far(day, possible, routes)
  }

  prove every earlier: Day, firm: Firm, job: Job {
    if is_set_in(earlier, town, supposed)
        and is_free_for(earlier, firm, job)
        and goes_on_to(earlier, routes, firm, job) {
      stops_left(day, routes) == 0
    }
  } by {
    finishes_last_job(day, earlier, routes, firm, job)
  }

  prove every earlier: Day {
    if earlier.town == town and thins_out(earlier, routes, supposed) {
      stops_left(day, routes) == 0
    }
  } by {
    finishes_other_jobs(day, earlier, routes)
  }

  if Firm.all.any(firm => day.trips.of(firm).size < routes.of(firm).size) { return none }
  day
}

// Returns the supposed day for an offer of this job, or none if no wagon loads it.
pub fn Day.without(self, job: Job) -> Day? {
  claim if result is some(day) { leaves_out(self, day, job) }
  claim if result is some(day) {
    day.supposed is some(left) and left.job == job and any firm: Firm {
      any visit in @trips.of(firm) {
        visit.stop == Stop { work: :load, job } and visit.ends == left.time
      }
    }
  }

  // Leaving out a job blocks no wagon.
  claim if gets_loaded(self, job) and can_leave_out(self, job) { result is not none }

  time = try @loaded_at(job)
  var routes = @routes()
  for firm in Firm.all { routes.of(firm).retain(stop => stop.job != job) }
  run(@town, routes, Departure { job, time })
}

// Whether the day is real, and no wagon is ever the fuller for leaving out the job.
pub spec fn can_leave_out(day: Day, job: Job) -> Bool {
  day.supposed is none and every firm: Firm {
    every done in 0..=day.route(firm).size {
      rooms_on(other_stops(day.route(firm)[..done], job)) <= rooms_on(day.route(firm)[..done])
    }
  }
}

pub spec fn rooms_on(route: [Stop]) -> Int { route.sum(stop => stop.rooms_added()) }

// Whether the routes are those of the day without a job, which is supposed to leave by itself.
spec fn thins_out(day: Day, routes: ByFirm<Route>, supposed: Departure?) -> Bool {
  supposed is some(left)
    and can_leave_out(day, left.job)
    and every firm: Firm { routes.of(firm) == other_stops(day.route(firm), left.job) }
}

// Whether the job's stops are gone, and all the others are in the same order.
pub spec fn leaves_out(before: Day, after: Day, job: Job) -> Bool {
  after.town == before.town
    and every firm: Firm { after.route(firm) == other_stops(before.route(firm), job) }
}

pub spec fn other_stops(route: [Stop], job: Job) -> [Stop] { route.filter(stop => stop.job != job) }

pub spec fn is_set_in(day: Day, town: Town, supposed: Departure?) -> Bool {
  day.town == town and day.supposed == supposed
}

// Whether the job is sure to fit at the end of the firm's route. One that's supposed to leave by
// itself may not: once it has to be loaded, an earlier stop may be left waiting for its old home.
pub spec fn is_free_for(day: Day, firm: Firm, job: Job) -> Bool {
  day.supposed?.job != job and rooms_after(day.trips.of(firm)) == 0 and gets_emptied(day, job.to)
}

pub spec fn rooms_after(trip: [Visit]) -> Int { trip.sum(visit => visit.stop.rooms_added()) }

// Whether some wagon loads everyone who lives in this home, unless they're supposed to leave.
pub spec fn gets_emptied(day: Day, home: Place) -> Bool {
  every tenant in day.town.jobs {
    if tenant.from == home { gets_loaded(day, tenant) or day.supposed?.job == tenant }
  }
}

pub spec fn gets_loaded(day: Day, job: Job) -> Bool {
  any firm: Firm {
    any visit in day.trips.of(firm) { visit.stop == Stop { work: :load, job } }
  }
}

// Whether the routes are those of the day, with the job at the end of the firm's.
pub spec fn goes_on_to(day: Day, routes: ByFirm<Route>, firm: Firm, job: Job) -> Bool {
  routes.of(firm) == day.route(firm) + [Stop { work: :load, job }, Stop { work: :unload, job }]
    and every other: Firm {
      if other != firm { routes.of(other) == day.route(other) }
    }
}

// Takes one wagon to the next stop on its route. Returns false if none of them can go on.
fn Day.advance(edit self, routes: ByFirm<Route>) -> Bool {
  proved require follows(self, routes)
  claim is_set_in(self, old @town, old @supposed) and follows(self, routes)
  claim if result { stops_left(self, routes) < stops_left(old self, routes) }
  claim if not result { is_stuck(self, routes) }

  for firm in Firm.all {
    stop = routes.of(firm).get(@trips.of(firm).size) else continue
    if @add_visit(firm, stop) { return true }
  }

  false
}

spec fn follows(day: Day, routes: ByFirm<Route>) -> Bool {
  every firm: Firm {
    day.trips.of(firm).size <= routes.of(firm).size
      and every i, visit in day.trips.of(firm) { visit.stop == routes.of(firm)[i] }
  }
}

// Sends the firm's wagon on to this stop. Returns false if it can't do the work there yet.
fn Day.add_visit(edit self, firm: Firm, stop: Stop) -> Bool {
  claim result == can_make(old self, firm, stop)
  claim if not result { self == old self }
  claim is_set_in(self, old @town, old @supposed)
  claim every other: Firm {
    if other != firm { @trips.of(other) == (old @trips).of(other) }
  }

  claim if result {
    @trips.of(firm).last() is some(visit)
      and visit.stop == stop
      and @trips.of(firm) == (old @trips).of(firm) + [visit]
  }

  trip = @trips.of(firm)
  if rooms_aboard(trip) + stop.rooms_added() > wagon_capacity { return false }
  earliest = @earliest_start(stop) else return false

  miles = miles_between(last_place(firm, trip), stop.place())
  arrives = (trip.last()?.ends else day_starts) + miles * minutes_per_mile
  starts = max(arrives, earliest)
  ends = starts + stop.job.handling_minutes()
  @trips.of(firm).push(Visit { stop, miles, arrives, starts, ends })
  true
}

// Returns none if the stop is at a home that hasn't been emptied so far, and isn't supposed to be.
fn Day.earliest_start(self, stop: Stop) -> Int? {
  if stop.work == :load { return stop.job.ready }
  tenant = @town.tenant(stop.job.to) else return day_starts
  if @supposed is some(left) and left.job == tenant { return left.time }
  @loaded_at(tenant)
}

fn Day.loaded_at(self, job: Job) -> Int? {
  for firm in Firm.all {
    for visit in @trips.of(firm) {
      if visit.stop == Stop { work: :load, job } { return visit.ends }
    }
  }

  none
}

// Returns the wagon's load after these visits.
pub fn rooms_aboard(trip: [Visit]) -> Int { trip.sum(visit => visit.stop.rooms_added()) }

// Returns where the wagon is after these visits.
pub fn last_place(firm: Firm, trip: [Visit]) -> Place {
  if trip.last() is some(visit) { visit.stop.place() } else { firm.yard }
}
