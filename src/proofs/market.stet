// Why every household is moved once, by the firm that won its job, and the next job always fits.
part of market

// A sale adds the job's two stops to the winner's route, and changes the work on no other job.
proof fn moves_one_more(market: Market, planned: Day, sale: Sale) {
  require market.day.town.jobs.get(market.sales.size) == sale.job
  require takes_on(market.day, planned, sale.winner, sale.job)
  claim every firm: Firm, job: Job {
    work_on(planned.route(firm), job)
      == if has_job(market.sales + [sale], market.resales, firm, job) {
        [:load, :unload]
      } else {
        []
      }
  } by {
    if firm == sale.winner {
      adds_work(market.day.route(firm), planned.route(firm), sale.job, job)
    }
  }
}

proof fn adds_work(before: [Stop], after: [Stop], added: Job, job: Job) {
  require any load_at: Int, unload_at: Int { adds_job(before, after, added, load_at, unload_at) }
  require work_on(before, added).is_empty()
  claim work_on(after, job) == if job == added { [:load, :unload] } else { work_on(before, job) }

  prove every load_at: Int, unload_at: Int {
    if adds_job(before, after, added, load_at, unload_at) {
      work_on(after, job) == if job == added { [:load, :unload] } else { work_on(before, job) }
    }
  } by {
    spec first = before[..load_at]
    spec between = before[load_at..unload_at]
    spec last = before[unload_at..]
    spec load = Stop { work: :load, job: added }
    spec unload = Stop { work: :unload, job: added }

    // The old route is these three pieces, and the new one has the two stops between them.
    prove before == first + between + last
    work_joins(first + between, last, job)
    work_joins(first + [load], between, job)
    work_joins(first + [load] + between + [unload], last, job)
  }
}

proof fn work_joins(a: [Stop], b: [Stop], job: Job) {
  claim work_on(a + b, job) == work_on(a, job) + work_on(b, job)
}

// A job's unloading takes off what its loading put on.
proof fn still_ends_empty(before: Day, after: Day, winner: Firm, job: Job) {
  require takes_on(before, after, winner, job)
  claim every firm: Firm {
    rooms_after(after.trips.of(firm)) == rooms_after(before.trips.of(firm))
  } by {
    rooms_by_route(after, firm)
    prove every load_at: Int, unload_at: Int {
      if adds_job(before.route(firm), after.route(firm), job, load_at, unload_at) {
        rooms_on(after.route(firm)) == rooms_on(before.route(firm))
      }
    } by {
      adds_no_rooms(before.route(firm), after.route(firm), job, load_at, unload_at)
    }
  }
}

spec fn rooms_on(route: [Stop]) -> Int { route.sum(stop => stop.rooms_added()) }

proof fn adds_no_rooms(before: [Stop], after: [Stop], job: Job, load_at: Int, unload_at: Int) {
  require adds_job(before, after, job, load_at, unload_at)
  claim rooms_on(after) == rooms_on(before)
}

proof fn rooms_by_route(day: Day, firm: Firm) {
  claim rooms_after(day.trips.of(firm)) == rooms_on(day.route(firm))
}

// Whoever lives in the next job's new home is listed before it, and so is already on a route.
proof fn next_home_gets_emptied(market: Market) {
  require market.sales.size < market.day.town.jobs.size
  claim gets_emptied(market.day, market.day.town.jobs[market.sales.size].to)

  spec jobs = market.day.town.jobs
  spec next = jobs[market.sales.size]
  prove every at, tenant in jobs {
    if tenant.from == next.to { gets_loaded(market.day, tenant) }
  } by {
    // The town lists a tenant before whoever moves in.
    prove at < market.sales.size
    spec winner = market.sales[at].winner
    prove work_on(market.day.route(winner), tenant) == [:load, :unload]
    has_loading(market.day.route(winner), tenant)
  }
}

proof fn has_loading(route: [Stop], job: Job) {
  require work_on(route, job) == [:load, :unload]
  claim any stop in route { stop == Stop { work: :load, job } }
}
