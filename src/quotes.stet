// Prices a job by fitting it into a wagon's route.
import ./costs { Rate, fines, miles }
import ./day { Day, Stop, goes_on_to, is_free_for, is_set_in, run }
import ./firms { Firm }
import ./holdups { Holdup, holdups }
import ./town { Job }

// What it costs a firm to take on one more job. `day` is the timetable that achieves it, which
// is real, except in the quotes behind an offer's rises (see day.stet).
pub type Quote {
  pub readonly day: Day,
  pub readonly rate: Rate,
  pub readonly extra_miles: Int,
  pub readonly own_fines: Int,
  pub readonly rivals_fines: Int,  // A firm answers for the change in the other wagons' fines.
  pub readonly holdups: List<Holdup>,
}
  // The holdups add up to exactly the charge for them.
  claim @holdups.sum(holdup => holdup.added_fine) == @rivals_fines

pub fn Quote.cost(self) -> Int { @extra_miles * @rate + @own_fines + @rivals_fines }

// Returns the cheapest way to fit the job's two stops among the firm's others, or none if there's
// no way, as when nobody has yet been hired to empty the home that it goes to.
pub fn quote(day: Day, firm: Firm, rate: Rate, job: Job) -> Quote? {
  // The quote is exactly what its timetable adds to the costs.
  claim if result is some(found) {
    found.rate == rate and found.cost() == added_cost(day, found.day, firm, rate)
  }

  // So are the parts that the player is shown.
  claim if result is some(found) {
    found.extra_miles == miles(found.day, firm) - miles(day, firm)
      and found.own_fines == fines(found.day, firm) - fines(day, firm)
  }

  // That timetable has the firm's old stops and the job's two, and the others' routes as they were.
  claim if result is some(found) { takes_on(day, found.day, firm, job) }

  // A quote from a real day is real, and so is one for the job that was supposed to leave by
  // itself.
  claim if result is some(found) and (day.supposed is none or day.supposed?.job == job) {
    found.day.supposed is none
  }

  // There's always a quote for a wagon that ends up empty, if someone empties the job's new home,
  // unless it's the job that was supposed to leave by itself.
  claim if is_free_for(day, firm, job) { result is not none }

  // There's no quote only if no fit can be driven.
  claim every possible: Day {
    if takes_on(day, possible, firm, job) { result is not none }
  }

  // No other places for the two stops would be cheaper. `quote_at` says what each would cost.
  claim every load_at in 0..=day.route(firm).size {
    every unload_at in load_at..=day.route(firm).size {
      is_no_dearer(result, quote_at(day, firm, rate, job, load_at, unload_at))
    }
  }

  var best: Quote? = none
  stops = day.route(firm).size
  for load_at in 0..stops + 1 {
    invariant every i in 0..load_at {
      every j in i..=stops { is_no_dearer(best, quote_at(day, firm, rate, job, i, j)) }
    }

    invariant best is not none or every i in 0..load_at {
      every j in i..=stops { not can_fit_at(day, firm, job, i, j) }
    }

    spec best_before = best
    for unload_at in load_at..stops + 1 {
      invariant is_no_dearer(best, best_before)
      invariant every j in load_at..unload_at {
        is_no_dearer(best, quote_at(day, firm, rate, job, load_at, j))
      }

      invariant best is not none
        or every j in load_at..unload_at { not can_fit_at(day, firm, job, load_at, j) }

      candidate = quote_at(day, firm, rate, job, load_at, unload_at) else continue
      if best is some(so_far) and so_far.cost() <= candidate.cost() { continue }
      best = candidate
    }
  }

  prove is_no_dearer(best, quote_at(day, firm, rate, job, stops, stops))
  best
}

// The two positions count the old stops that come before the loading, and before the unloading.
fn quote_at(day: Day, firm: Firm, rate: Rate, job: Job, load_at: Size, unload_at: Size) -> Quote? {
  require load_at <= unload_at <= day.route(firm).size
  claim if result is some(found) {
    found.rate == rate and found.cost() == added_cost(day, found.day, firm, rate)
  }

  claim if result is some(found) {
    found.extra_miles == miles(found.day, firm) - miles(day, firm)
      and found.own_fines == fines(found.day, firm) - fines(day, firm)
  }

  claim if result is some(found) { takes_on(day, found.day, firm, job) }

  // The stops go just where they're asked for, and that's refused only if it's impossible.
  claim if result is some(found) {
    adds_job(day.route(firm), found.day.route(firm), job, load_at, unload_at)
  }

  claim every possible: Day {
    if takes_on(day, possible, firm, job)
        and adds_job(day.route(firm), possible.route(firm), job, load_at, unload_at) {
      result is not none
    }
  }

  claim if load_at == day.route(firm).size and is_free_for(day, firm, job) { result is not none }

  var routes = day.routes()
  routes.of(firm).insert(unload_at, Stop { work: :unload, job })
  routes.of(firm).insert(load_at, Stop { work: :load, job })
  prove if load_at == day.route(firm).size { goes_on_to(day, routes, firm, job) }
  prove adds_job(day.route(firm), routes.of(firm), job, load_at, unload_at)
  prove every possible: Day {
    if takes_on(day, possible, firm, job)
        and adds_job(day.route(firm), possible.route(firm), job, load_at, unload_at) {
      possible.routes() == routes
    }
  }

  changed = try run(day.town, routes, day.supposed_after_loading(job))
  prove adds_job(day.route(firm), changed.route(firm), job, load_at, unload_at)
  [first, second] = firm.rivals()
  Quote {
    rate,
    extra_miles: miles(changed, firm) - miles(day, firm),
    own_fines: fines(changed, firm) - fines(day, firm),
    rivals_fines: firm.rivals().sum(rival => fines(changed, rival) - fines(day, rival)),
    holdups: holdups(day, changed, first) + holdups(day, changed, second),
    day: changed,
  }
}

spec fn can_fit_at(day: Day, firm: Firm, job: Job, load_at: Int, unload_at: Int) -> Bool {
  any possible: Day {
    takes_on(day, possible, firm, job)
      and adds_job(day.route(firm), possible.route(firm), job, load_at, unload_at)
  }
}

spec fn is_no_dearer(chosen: Quote?, alternative: Quote?) -> Bool {
  other = alternative else return true
  chosen is some(found) and found.cost() <= other.cost()
}

pub spec fn added_cost(before: Day, after: Day, firm: Firm, rate: Int) -> Int {
  (miles(after, firm) - miles(before, firm)) * rate + all_fines(after) - all_fines(before)
}

pub spec fn all_fines(day: Day) -> Int { fines(day, :you) + fines(day, :ox) + fines(day, :swift) }

// Whether `after` adds the job's two stops to the firm's route, and changes no other. It spells out
// what's still supposed, so that it checks `Day.supposed_after_loading`.
pub spec fn takes_on(before: Day, after: Day, firm: Firm, job: Job) -> Bool {
  is_set_in(after, before.town, if before.supposed?.job == job { none } else { before.supposed })
    and (every other: Firm {
      if other != firm { after.route(other) == before.route(other) }
    })
    and any load_at: Int, unload_at: Int {
      adds_job(before.route(firm), after.route(firm), job, load_at, unload_at)
    }
}

pub spec fn adds_job(
  before: [Stop],
  after: [Stop],
  job: Job,
  load_at: Int,
  unload_at: Int,
) -> Bool {
  0 <= load_at <= unload_at <= before.size
    and after
      == before[..load_at]
        + [Stop { work: :load, job }]
        + before[load_at..unload_at]
        + [Stop { work: :unload, job }]
        + before[unload_at..]
}
