import random
import ./leases
import ./samples { move }
import ./town { Place, job_count }

const rates: ByFirm<Rate> = ByFirm { you: 10, ox: 8, swift: 12 }

fn won_by(firm: Firm, price: Bid) -> Bids {
  Bids {
    you: if firm == :you { price } else { none },
    ox: if firm == :ox { price } else { price + 1 },
    swift: if firm == :swift { price } else { price + 1 },
  }
}

test "a firm that holds up a rival pays its fine" {
  jobs = [
    move(1, "E1", "E6", rooms: 8),
    move(2, "C1", "E1", due: 532),
    move(3, "E4", "E3", due: 496),
  ]

  var market = Market.new(Town { jobs })
  _ = market.sell(won_by(:you, 150), rates)
  _ = market.sell(won_by(:ox, 70), rates)
  expect market.profit(:you, 10) == 150 - 100 and market.profit(:ox, 8) == 70 - 48

  _ = market.sell(won_by(:you, 20), rates)
  expect fines(market.day, :ox) == 16 and market.holdups == ByFirm { you: -16, ox: 16, swift: 0 }
  expect market.profit(:you, 10) == 170 - 100 - 16 and market.profit(:ox, 8) == 70 - 48
}

// Sells every job, and checks that each household is moved once, by the firm that won it.
fn sell_all(town: Town, winners: [Firm]) {
  var market = Market.new(town), margins = ByFirm { you: 0, ox: 0, swift: 0 }
  for job in town.jobs {
    winner = winners[job.number - 1]
    found = market.next_quote(winner, rates.of(winner))
    expect found.extra_miles >= 0 and found.own_fines >= 0 and found.rivals_fines >= 0
    margins.of(winner) += 100 - found.cost()
    _ = market.sell(won_by(winner, 100), rates)
  }

  for firm in Firm.all {
    expect market.profit(firm, rates.of(firm)) == margins.of(firm)
    for job in town.jobs {
      work = market.day.route(firm).filter(stop => stop.job == job).map(stop => stop.work)
      expect if winners[job.number - 1] == firm {
        work == [:load, :unload]
      } else {
        work.is_empty()
      }
    }
  }
}

test "whoever wins each job, everyone is moved, and a profit is the bids less the quotes" (
  seed: u64,
  winners: [Firm; job_count],
) {
  var rng = random.new(seed)
  sell_all(leases.draw_town(edit rng), winners)
}

test "a chain of full wagonloads with impossible windows can still be moved" (
  winners: [Firm; job_count],
  ready: [u8; job_count],
) {
  homes = List.filled_by(job_count + 1, i => Place { column: i * 7 % 10, row: i % 6 })
  jobs = List.filled_by(job_count, i => {
    Job {
      number: i + 1,
      from: homes[i + 1],
      to: homes[i],
      rooms: 8,
      ready: 5 * Int(ready[i]),
      due: 0,
    }
  })

  sell_all(Town { jobs }, winners)
}

test "tied bids go round the firms, as each wins a job" {
  var rng = random.new(1)
  var market = Market.new(leases.draw_town(edit rng))
  _ = market.sell(won_by(:ox, 50), rates)
  for expected in [Firm.you, :swift, :you, :ox, :swift] {
    expect market.sell(Bids { you: 50, ox: 50, swift: 50 }, rates).winner == expected
  }
}
