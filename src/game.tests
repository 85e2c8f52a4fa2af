import ./town { job_count }
import ./testing/games { Player, Turn, bid_of, random_turns }
import ./testing/pricing { bill, model_cost }

test "whatever you bid, each firm makes its winning bids less their quotes" (
  seed: u64,
  bids: [Bid?; job_count],
) {
  var game = Game.new(seed), margins = ByFirm { you: 0, ox: 0, swift: 0 }
  for at, bid in bids {
    sale = game.bid(bid)
    margins.of(sale.winner) += sale.price - game.true_costs[at].of(sale.winner)
  }

  expect game.is_over()
  for firm in Firm.all { expect game.profit(firm) == margins.of(firm) }
  expect game.leaders()
    .all(firm => margins.of(firm) == max(margins.you, max(margins.ox, margins.swift)))
  expect not game.leaders().is_empty()
}

test "your losing bids change what the rivals guess, and so what they ask" {
  var quiet = Game.new(1), loud = Game.new(1), dearer = 0
  while not quiet.is_over() and quiet.market.day == loud.market.day {
    (passed, outbid) = (quiet.bid(none).bids, loud.bid(9999).bids)
    rises = Firm.you.rivals().map(rival => bid_of(outbid, rival) - bid_of(passed, rival))
    expect rises.all(rise => rise >= 0)
    if rises.any(rise => rise > 0) { dearer += 1 }
  }

  expect quiet.gossip.rate(:you) == 10 and loud.gossip.rate(:you) == 12
  expect dearer > 0
}

// Returns how many of 40 games each firm wins.
fn wins_against(player: fn(Game) -> Bid) -> ByFirm<Int> {
  var wins = ByFirm { you: 0, ox: 0, swift: 0 }
  for seed in 0..40 {
    var game = Game.new(u64(seed))
    while not game.is_over() { _ = game.bid(player(game)) }
    for firm in game.leaders() { wins.of(firm) += 1 }
  }

  wins
}

test "bidding just above cost seldom wins the day" {
  expect wins_against(game => game.next_quote(:you).cost() + 10).you <= 2
}

test "a player who heeds the gossip is an even match for the rivals" {
  wins = wins_against(game => {
    cost = game.next_quote(:you).cost()
    to_beat = min(game.gossip.cost(game.market, :ox), game.gossip.cost(game.market, :swift))
    cost + 15 + max(to_beat - cost, 0) * 3 / 4
  })

  for firm in Firm.all { expect 8 <= wins.of(firm) <= 20 }
}

test "a rival's margin can't be read from its last one, or from the other rival's" {
  var game = Game.new(1), wanted = List<(Margin, Margin)>()
  while not game.is_over() {
    job = game.market.unsold()[0]
    wanted.push((game.margin(:ox, job), game.margin(:swift, job)))
    _ = game.bid(none)
  }

  expect Set.of(wanted.map(pair => pair.0)).size >= 6
    and Set.of(wanted.map(pair => pair.1)).size >= 6
  expect wanted.count(pair => pair.0 != pair.1) >= 9
}

fn model_bid(game: Game, job: Job, firm: Firm, other: Firm, margin: Int) -> Int? {
  supposed = game.preview_offer(job).day
  cost = try model_cost(supposed, job, firm, game.rates.of(firm))
  your_rate = game.gossip.rate(:you)
  var guesses: List<Int> = [
    bill(game.market.day, :you, your_rate) - bill(supposed, :you, your_rate),
  ]
  if model_cost(supposed, job, other, game.gossip.rate(other)) is some(guess) {
    guesses.push(guess)
  }

  lead = guesses.sorted()[0] - cost
  max(cost + margin + (if lead > 0 { lead / 2 } else { 0 }), 0)
}

test "in an offer, the rivals bid as a plain model does, and the profits move as they must" {
  var passes = 0, free = 0, handovers = 0
  for seed in 0..400 {
    var wanted = List<(Int, Int)>()
    for turn in random_turns(u64(seed), Player { bid_chance: 0.6, offer_chance: 0.2 }) {
      Turn { before, sale, after, .. } = turn
      job = sale.job
      if not turn.is_offer {
        wanted.push((before.margin(:ox, job), before.margin(:swift, job)))
        continue
      }

      (ox_margin, swift_margin) = wanted[job.number - 1]
      expect sale.bids.ox == model_bid(before, job, :ox, :swift, ox_margin)
      expect sale.bids.swift == model_bid(before, job, :swift, :ox, swift_margin)
      expect after.gossip == before.gossip

      var gains = ByFirm { you: 0, ox: 0, swift: 0 }
      if turn.is_handover() {
        supposed = before.preview_offer(job).day
        rate = before.rates.you
        saved = bill(before.market.day, :you, rate) - bill(supposed, :you, rate)
        cost = model_cost(supposed, job, sale.winner, before.rates.of(sale.winner))
          else panic("the taker fits the job")
        gains.you = saved - sale.price
        gains.of(sale.winner) = sale.price - cost
        expect after.handovers.last() == Handover { sale, saved, cost }
        handovers += 1
      }

      for firm in Firm.all {
        expect after.profit(firm) - before.profit(firm) == gains.of(firm)
      }

      passes += [sale.bids.ox, sale.bids.swift].count(bid => bid is none)
      free += [sale.bids.ox, sale.bids.swift].count(bid => bid == 0)
    }
  }

  // The rare bids were among those checked.
  expect passes >= 3 and free >= 3 and handovers >= 100
}
