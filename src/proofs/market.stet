// Why every household is moved once, by the firm that won its job.
part of market

// A sale adds the job's two stops to the winner's route, and changes the work on no other job.
proof fn moves_one_more(market: Market, planned: Day, sale: Sale) {
  require market.day.town.jobs.get(market.sales.size) == sale.job
  require takes_on(market.day, planned, sale.winner, sale.job)
  claim every firm: Firm, job: Job {
    work_on(planned.route(firm), job)
      == if has_won(market.sales + [sale], firm, job) { [:load, :unload] } else { [] }
  } by {
    prove not has_won(market.sales, firm, sale.job)
    prove has_won(market.sales + [sale], firm, job)
      == (has_won(market.sales, firm, job) or (firm == sale.winner and job == sale.job))
    if firm == sale.winner {
      adds_work(market.day.route(firm), planned.route(firm), sale.job, job)
    }
  }
}

proof fn adds_work(before: [Stop], after: [Stop], added: Job, job: Job) {
  require any load_at: Int, unload_at: Int { adds_job(before, after, added, load_at, unload_at) }
  require work_on(before, added).is_empty()
  claim work_on(after, job) == if job == added { [:load, :unload] } else { work_on(before, job) }

  prove every load_at: Int, unload_at: Int {
    if adds_job(before, after, added, load_at, unload_at) {
      work_on(after, job) == if job == added { [:load, :unload] } else { work_on(before, job) }
    }
  } by {
    spec first = before[..load_at]
    spec between = before[load_at..unload_at]
    spec last = before[unload_at..]
    spec load = Stop { work: :load, job: added }
    spec unload = Stop { work: :unload, job: added }
    prove before == first + between + last
    work_joins(first, between, job)
    work_joins(first + between, last, job)
    work_joins(first, [load], job)
    work_joins(first + [load], between, job)
    work_joins(first + [load] + between, [unload], job)
    work_joins(first + [load] + between + [unload], last, job)
  }
}

proof fn work_joins(a: [Stop], b: [Stop], job: Job) {
  claim work_on(a + b, job) == work_on(a, job) + work_on(b, job)
}
