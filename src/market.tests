import random
import ./leases
import ./town { Place, job_count }
import ./testing/towns { holdup_town }

const rates: ByFirm<Rate> = ByFirm { you: 10, ox: 8, swift: 12 }

fn won_by(firm: Firm, price: Bid) -> Bids {
  Bids {
    you: if firm == :you { price } else { none },
    ox: if firm == :ox { price } else { price + 1 },
    swift: if firm == :swift { price } else { price + 1 },
  }
}

test "a firm that holds up a rival pays its fine" {
  var market = Market.new(holdup_town())
  _ = market.sell(won_by(:you, 150), rates)
  _ = market.sell(won_by(:ox, 70), rates)
  expect market.profit(:you, 10) == 150 - 100 and market.profit(:ox, 8) == 70 - 48

  _ = market.sell(won_by(:you, 20), rates)
  expect fines(market.day, :ox) == 16 and market.holdups == ByFirm { you: -16, ox: 16, swift: 0 }
  expect market.profit(:you, 10) == 170 - 100 - 16 and market.profit(:ox, 8) == 70 - 48
}

test "a handover credits you with the fines that it spares a rival, and can't be repeated" {
  jobs = holdup_town().jobs
  var market = Market.new(Town { jobs })
  expect market.refusal(jobs[0]) == :not_yours
  for winner in [Firm.you, :ox, :you] { _ = market.sell(won_by(winner, 100), rates) }
  expect jobs.map(job => market.refusal(job)) == [none, :not_yours, none]
  expect market.holdups == ByFirm { you: -16, ox: 16, swift: 0 }

  // Swift has the fewest jobs for the first tie, and the firms are even for the second.
  expect market.offer(jobs[2], Bids { you: 30, ox: 30, swift: 30 }, rates).winner == :swift
  expect market.holdups == ByFirm { you: 0, ox: 0, swift: 0 }
  expect Firm.all.map(firm => market.handover_payments(firm)) == [-30, 0, 30]
  expect market.jobs_held() == ByFirm { you: 1, ox: 1, swift: 1 }

  before = market
  expect market.offer(jobs[0], Bids { you: 30, ox: 30, swift: 30 }, rates).winner == :you
  expect market.day == before.day and market.profit(:you, 10) == before.profit(:you, 10)
  expect jobs.map(job => market.refusal(job)) == [:offered_already, :not_yours, :not_yours]
}

// After a sale, you offer one of the jobs that you can, and this firm wins it if it can fit it.
data PlannedOffer { pick: u8, taker: Firm }

// Sells every job, and checks that each household is moved once, by the firm that won it last.
fn sell_all(town: Town, winners: [Firm], plans: [PlannedOffer?] = []) {
  var market = Market.new(town), margins = ByFirm { you: 0, ox: 0, swift: 0 }
  var movers = copy winners
  for job in town.jobs {
    winner = winners[job.number - 1]
    found = market.next_quote(winner, rates.of(winner))
    expect found.extra_miles >= 0 and found.own_fines >= 0 and found.rivals_fines >= 0
    margins.of(winner) += 100 - found.cost()
    _ = market.sell(won_by(winner, 100), rates)

    offerable = town.jobs.filter(each => market.refusal(each) is none)
    some(some(plan)) = plans.get(job.number - 1) else continue
    if offerable.is_empty() { continue }
    preview = OfferPreview.new(market.day, offerable[Int(plan.pick) % offerable.size])
    expect preview.fewer_miles >= 0 and preview.own_fines >= 0 and preview.rivals_fines >= 0
    var taker = Firm.you
    if plan.taker != :you and preview.quote(plan.taker, rates.of(plan.taker)) is some(fit) {
      taker = plan.taker
      margins.you += preview.saving(rates.you) - 70
      margins.of(taker) += 70 - fit.cost()
    }

    _ = market.offer(preview.job, won_by(taker, 70), rates)
    movers[preview.job.number - 1] = taker
  }

  for firm in Firm.all {
    expect market.profit(firm, rates.of(firm)) == margins.of(firm)
    expect market.jobs_held().of(firm) == movers.count(mover => mover == firm)
    for job in town.jobs {
      work = market.day.route(firm).filter(stop => stop.job == job).map(stop => stop.work)
      expect if movers[job.number - 1] == firm { work == [:load, :unload] } else { work.is_empty() }
    }
  }
}

test "whoever wins each job, everyone is moved, and a profit is the bids less the quotes" (
  seed: u64,
  winners: [Firm; job_count],
) {
  var rng = random.new(seed)
  sell_all(leases.draw_town(edit rng), winners)
}

test "whoever takes over your jobs, everyone is moved, and a profit is still what was quoted" (
  seed: u64,
  winners: [Firm?; job_count],
  plans: [PlannedOffer?; job_count],
) {
  var rng = random.new(seed)
  sell_all(leases.draw_town(edit rng), winners.map(winner => winner else :you), plans)
}

test "a chain of full wagonloads with impossible windows can still be moved" (
  winners: [Firm; job_count],
  ready: [u8; job_count],
  plans: [PlannedOffer?; job_count],
) {
  homes = List.filled_by(job_count + 1, i => Place { column: i * 7 % 10, row: i % 6 })
  jobs = List.filled_by(job_count, i => {
    Job {
      number: i + 1,
      from: homes[i + 1],
      to: homes[i],
      rooms: 8,
      ready: 5 * Int(ready[i]),
      due: 0,
    }
  })

  sell_all(Town { jobs }, winners)
  sell_all(Town { jobs }, winners, plans)
}

test "tied bids go round the firms, as each wins a job" {
  var rng = random.new(1)
  var market = Market.new(leases.draw_town(edit rng))
  _ = market.sell(won_by(:ox, 50), rates)
  for expected in [Firm.you, :swift, :you, :ox, :swift] {
    expect market.sell(Bids { you: 50, ox: 50, swift: 50 }, rates).winner == expected
  }
}
