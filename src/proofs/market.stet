// Why every household is moved once, by the firm that won it last, why the profits move as they
// should, and why the jobs that the market has to price always fit.
part of market

// A sale adds the job's two stops to the winner's route, and changes the work on no other job.
proof fn moves_one_more(market: Market, planned: Day, sale: Sale) {
  require market.day.town.jobs.get(market.sales.size) == sale.job
  require takes_on(market.day, planned, sale.winner, sale.job)
  claim every firm: Firm, job: Job {
    work_on(planned.route(firm), job)
      == if has_job(market.sales + [sale], market.offers, firm, job) {
        [:load, :unload]
      } else {
        []
      }
  } by {
    next_is_unsold(market)
    if firm == sale.winner {
      adds_work(market.day.route(firm), planned.route(firm), sale.job, job)
    }
  }
}

proof fn next_is_unsold(market: Market) {
  require market.sales.size < market.day.town.jobs.size

  spec next = market.day.town.jobs[market.sales.size]
  claim (every sale in market.sales { sale.job != next }) and not is_offered(market.offers, next)
}

// A wagon that doesn't take on the job drives no farther.
proof fn only_one_wagon_changes(before: Day, after: Day, winner: Firm, job: Job) {
  require takes_on(before, after, winner, job)
  claim every other: Firm {
    if other != winner { miles(after, other) == miles(before, other) }
  } by {
    if other != winner { same_route_same_miles(after, before, other) }
  }
}

proof fn pays_the_winner(before: Market, after: Market, sale: Sale) {
  require after.sales == before.sales + [sale]
  claim every firm: Firm {
    after.fees(firm) == before.fees(firm) + if firm == sale.winner { sale.price } else { 0 }
  }
}

// The routes after a handover keep the market's rules.
proof fn handover_moves_everyone(market: Market, supposed: Day, planned: Day, sale: Sale) {
  require not is_offered(market.offers, sale.job), leaves_out(market.day, supposed, sale.job)
  require takes_on(supposed, planned, sale.winner, sale.job)
  claim every firm: Firm { rooms_after(planned.trips.of(firm)) == 0 }
  claim every firm: Firm, job: Job {
    work_on(planned.route(firm), job)
      == if has_job(market.sales, market.offers + [sale], firm, job) {
        [:load, :unload]
      } else {
        []
      }
  }

  moves_it_instead(market, supposed, planned, sale)
  ends_empty_without(market, supposed, sale.job)
  still_ends_empty(supposed, planned, sale.winner, sale.job)
}

// A handover moves the job's two stops to the taker's route, and changes the work on no other job.
proof fn moves_it_instead(market: Market, supposed: Day, planned: Day, sale: Sale) {
  require not is_offered(market.offers, sale.job), leaves_out(market.day, supposed, sale.job)
  require takes_on(supposed, planned, sale.winner, sale.job)
  claim every firm: Firm, job: Job {
    work_on(planned.route(firm), job)
      == if has_job(market.sales, market.offers + [sale], firm, job) {
        [:load, :unload]
      } else {
        []
      }
  } by {
    drops_work(market.day.route(firm), sale.job, job)
    drops_work(market.day.route(firm), sale.job, sale.job)
    if firm == sale.winner {
      adds_work(supposed.route(firm), planned.route(firm), sale.job, job)
    }
  }
}

proof fn drops_work(route: [Stop], dropped: Job, job: Job) {
  claim work_on(other_stops(route, dropped), job)
    == if job == dropped { [] } else { work_on(route, job) }
}

// You bear the change in miles and fines from the old day to the supposed one, which is your
// saving. The taker bears the change from there, which is its quote.
proof fn handover_pays_as_quoted(
  before: Market,
  after: Market,
  supposed: Day,
  sale: Sale,
  rates: ByFirm<Rate>,
) {
  spec taker = sale.winner

  require has_won(before.sales, :you, sale.job), not is_offered(before.offers, sale.job)
  require taker != :you, after.sales == before.sales, after.offers == before.offers + [sale]
  require leaves_out(before.day, supposed, sale.job), takes_on(supposed, after.day, taker, sale.job)
  require every firm: Firm {
    after.holdups.of(firm) - fines(after.day, firm)
      == before.holdups.of(firm)
        - fines(before.day, firm)
        - (if firm == :you { all_fines(supposed) - all_fines(before.day) } else { 0 })
        - (if firm == taker { all_fines(after.day) - all_fines(supposed) } else { 0 })
  }

  claim gain(before, after, :you, rates)
    == added_cost(supposed, before.day, :you, rates.you) - sale.price
  claim gain(before, after, taker, rates)
    == sale.price - added_cost(supposed, after.day, taker, rates.of(taker))
  claim taker == :ox or gain(before, after, :ox, rates) == 0
  claim taker == :swift or gain(before, after, :swift, rates) == 0

  only_two_wagons_change(before, supposed, after.day, sale)
  pays_the_taker(before, after, sale)
}

// The offered job is on no rival's route, so only your wagon and the taker's drive anywhere new.
proof fn only_two_wagons_change(market: Market, supposed: Day, planned: Day, sale: Sale) {
  require has_won(market.sales, :you, sale.job), not is_offered(market.offers, sale.job)
  require leaves_out(market.day, supposed, sale.job), sale.winner != :you
  require takes_on(supposed, planned, sale.winner, sale.job)
  claim miles(planned, :you) == miles(supposed, :you)
  claim miles(supposed, sale.winner) == miles(market.day, sale.winner)
  claim sale.winner == :ox or miles(planned, :ox) == miles(market.day, :ox)
  claim sale.winner == :swift or miles(planned, :swift) == miles(market.day, :swift)

  drops_nothing(market.day.route(:ox), sale.job)
  drops_nothing(market.day.route(:swift), sale.job)
  same_route_same_miles(planned, supposed, :you)
  same_route_same_miles(supposed, market.day, sale.winner)
  same_route_same_miles(planned, market.day, if sale.winner == :ox { :swift } else { :ox })
}

proof fn pays_the_taker(before: Market, after: Market, sale: Sale) {
  require after.offers == before.offers + [sale], sale.winner != :you
  claim after.handover_payments(:you) == before.handover_payments(:you) - sale.price
  claim after.handover_payments(sale.winner) == before.handover_payments(sale.winner) + sale.price
  claim sale.winner == :ox or after.handover_payments(:ox) == before.handover_payments(:ox)
  claim sale.winner == :swift or after.handover_payments(:swift) == before.handover_payments(:swift)
}

proof fn drops_nothing(route: [Stop], job: Job) {
  require work_on(route, job).is_empty()
  claim other_stops(route, job) == route
}

proof fn ends_empty_without(market: Market, supposed: Day, job: Job) {
  require leaves_out(market.day, supposed, job)
  claim every firm: Firm { rooms_after(supposed.trips.of(firm)) == 0 } by {
    rooms_by_route(market.day, firm)
    rooms_by_route(supposed, firm)
    drops_rooms(market.day.route(firm), job)
  }
}

proof fn drops_rooms(route: [Stop], job: Job) {
  claim rooms_on(route) - rooms_on(other_stops(route, job))
    == job.rooms * work_on(route, job).sum(work => if work == :load { 1 } else { -1 })
}

proof fn adds_work(before: [Stop], after: [Stop], added: Job, job: Job) {
  require any load_at: Int, unload_at: Int { adds_job(before, after, added, load_at, unload_at) }
  require work_on(before, added).is_empty()
  claim work_on(after, job) == if job == added { [:load, :unload] } else { work_on(before, job) }

  prove every load_at: Int, unload_at: Int {
    if adds_job(before, after, added, load_at, unload_at) {
      work_on(after, job) == if job == added { [:load, :unload] } else { work_on(before, job) }
    }
  } by {
    spec first = before[..load_at]
    spec between = before[load_at..unload_at]
    spec last = before[unload_at..]
    spec load = Stop { work: :load, job: added }
    spec unload = Stop { work: :unload, job: added }

    // The old route is these three pieces, and the new one has the two stops between them.
    prove before == first + between + last
    work_joins(first + between, last, job)
    work_joins(first + [load], between, job)
    work_joins(first + [load] + between + [unload], last, job)
  }
}

proof fn work_joins(a: [Stop], b: [Stop], job: Job) {
  claim work_on(a + b, job) == work_on(a, job) + work_on(b, job)
}

// Whatever has been sold and handed over, any job that you may offer has a supposed day.
pub proof fn offered_job_comes_off(market: Market, job: Job) {
  require market.refusal(job) is none
  claim market.day.without(job) is not none

  has_loading(market.day.route(:you), job)
  prove every firm: Firm {
    every done in 0..=market.day.route(firm).size {
      rooms_on(other_stops(market.day.route(firm)[..done], job))
        <= rooms_on(market.day.route(firm)[..done])
    }
  } by {
    never_lightens(market.day.route(firm), job, done)
  }
}

// A job is loaded before it's unloaded, so at no point does it make its wagon any emptier.
proof fn never_lightens(route: [Stop], job: Job, done: Int) {
  require work_on(route, job).is_empty() or work_on(route, job) == [:load, :unload]
  require 0 <= done <= route.size
  claim rooms_on(other_stops(route[..done], job)) <= rooms_on(route[..done])

  drops_rooms(route[..done], job)
  spec work = work_on(route[..done], job)
  prove work.is_empty() or work == [:load] or work == [:load, :unload]
}

// A job's unloading takes off what its loading put on.
proof fn still_ends_empty(before: Day, after: Day, winner: Firm, job: Job) {
  require takes_on(before, after, winner, job)
  claim every firm: Firm {
    rooms_after(after.trips.of(firm)) == rooms_after(before.trips.of(firm))
  } by {
    rooms_by_route(after, firm)
    prove every load_at: Int, unload_at: Int {
      if adds_job(before.route(firm), after.route(firm), job, load_at, unload_at) {
        rooms_on(after.route(firm)) == rooms_on(before.route(firm))
      }
    } by {
      adds_no_rooms(before.route(firm), after.route(firm), job, load_at, unload_at)
    }
  }
}

proof fn adds_no_rooms(before: [Stop], after: [Stop], job: Job, load_at: Int, unload_at: Int) {
  require adds_job(before, after, job, load_at, unload_at)
  claim rooms_on(after) == rooms_on(before)
}

proof fn rooms_by_route(day: Day, firm: Firm) {
  claim rooms_after(day.trips.of(firm)) == rooms_on(day.route(firm))
}

// Whoever has won the jobs so far, every firm has a route for the one that's up for bids. Its wagon
// is empty at the end of its route, and whoever has to vacate the home was sold earlier.
pub proof fn next_job_fits(market: Market, firm: Firm, rate: Rate) {
  require not market.unsold().is_empty()
  claim quote(market.day, firm, rate, market.unsold()[0]) is not none

  next_home_gets_emptied(market)
}

// Whoever lives in the next job's new home is listed before it, and so is already on a route.
proof fn next_home_gets_emptied(market: Market) {
  require market.sales.size < market.day.town.jobs.size
  claim gets_emptied(market.day, market.day.town.jobs[market.sales.size].to)

  spec jobs = market.day.town.jobs
  spec next = jobs[market.sales.size]
  prove every at, tenant in jobs {
    if tenant.from == next.to { gets_loaded(market.day, tenant) }
  } by {
    // The town lists a tenant before whoever moves in.
    prove at < market.sales.size
    spec winner = market.mover(tenant) else :you
    prove work_on(market.day.route(winner), tenant) == [:load, :unload]
    has_loading(market.day.route(winner), tenant)
  }
}

proof fn has_loading(route: [Stop], job: Job) {
  require work_on(route, job) == [:load, :unload]
  claim any stop in route { stop == Stop { work: :load, job } }
}

// Any other job that you have a quote for still has one in that day. Your wagon ends up empty, and
// the job's new home is either emptied as before, or supposed to be.
pub proof fn still_fits(market: Market, supposed: Day, offered: Job, rate: Rate, job: Job) {
  require leaves_out(market.day, supposed, offered), supposed.supposed?.job == offered
  require market.day.town.jobs.has(job), job != offered
  require quote(market.day, :you, rate, job) is not none
  claim quote(supposed, :you, rate, job) is not none

  ends_empty_without(market, supposed, offered)
  if quote(market.day, :you, rate, job) is some(found) {
    home_was_emptied(market.day, found.day, job)
  }

  stays_emptied(market.day, supposed, offered, job.to)
}

// A job can only be added to your route if its new home is emptied without it.
proof fn home_was_emptied(before: Day, after: Day, job: Job) {
  require before.supposed is none, takes_on(before, after, :you, job), job.from != job.to
  claim gets_emptied(before, job.to)

  prove any stop in after.route(:you) { stop == Stop { work: :unload, job } }
  prove gets_emptied(after, job.to)
  prove every tenant in before.town.jobs {
    if tenant.from == job.to { gets_loaded(before, tenant) }
  } by {
    loaded_by_route(after, tenant)
  }
}

proof fn stays_emptied(before: Day, after: Day, offered: Job, home: Place) {
  require before.supposed is none, leaves_out(before, after, offered)
  require after.supposed?.job == offered, gets_emptied(before, home)
  claim gets_emptied(after, home)

  prove every tenant in before.town.jobs {
    if tenant.from == home and tenant != offered { gets_loaded(after, tenant) }
  } by {
    loaded_by_route(before, tenant)
    loaded_by_route(after, tenant)
  }
}

proof fn loaded_by_route(day: Day, job: Job) {
  claim gets_loaded(day, job) == any firm: Firm { day.route(firm).has(Stop { work: :load, job }) }
}
