import ./samples { bid_of }
import ./town { job_count }

test "whatever you bid, each firm makes its winning bids less their quotes" (
  seed: u64,
  bids: [Bid?; job_count],
) {
  var game = Game.new(seed), margins = ByFirm { you: 0, ox: 0, swift: 0 }
  for at, bid in bids {
    sale = game.bid(bid)
    margins.of(sale.winner) += sale.price - game.true_costs[at].of(sale.winner)
  }

  expect game.is_over()
  for firm in Firm.all { expect game.profit(firm) == margins.of(firm) }
  expect game.leaders()
    .all(firm => margins.of(firm) == max(margins.you, max(margins.ox, margins.swift)))
  expect not game.leaders().is_empty()
}

test "your losing bids change what the rivals guess, and so what they ask" {
  var quiet = Game.new(1), loud = Game.new(1), dearer = 0
  while not quiet.is_over() and quiet.market.day == loud.market.day {
    (passed, outbid) = (quiet.bid(none).bids, loud.bid(9999).bids)
    rises = Firm.you.rivals().map(rival => bid_of(outbid, rival) - bid_of(passed, rival))
    expect rises.all(rise => rise >= 0)
    if rises.any(rise => rise > 0) { dearer += 1 }
  }

  expect quiet.gossip.rate(:you) == 10 and loud.gossip.rate(:you) == 12
  expect dearer > 0
}

// Returns how many of 40 games each firm wins.
fn wins_against(player: fn(Game) -> Bid) -> ByFirm<Int> {
  var wins = ByFirm { you: 0, ox: 0, swift: 0 }
  for seed in 0..40 {
    var game = Game.new(u64(seed))
    while not game.is_over() { _ = game.bid(player(game)) }
    for firm in game.leaders() { wins.of(firm) += 1 }
  }

  wins
}

test "bidding just above cost seldom wins the day" {
  expect wins_against(game => game.next_quote(:you).cost() + 10).you <= 2
}

test "a player who heeds the gossip is an even match for the rivals" {
  wins = wins_against(game => {
    cost = game.next_quote(:you).cost()
    to_beat = min(game.gossip.cost(game.market, :ox), game.gossip.cost(game.market, :swift))
    cost + 15 + max(to_beat - cost, 0) * 3 / 4
  })

  for firm in Firm.all { expect 8 <= wins.of(firm) <= 20 }
}

test "a rival's margin can't be read from its last one, or from the other rival's" {
  var game = Game.new(1), wanted = List<(Margin, Margin)>()
  while not game.is_over() {
    wanted.push((game.margin(:ox), game.margin(:swift)))
    _ = game.bid(none)
  }

  expect Set.of(wanted.map(pair => pair.0)).size >= 6
    and Set.of(wanted.map(pair => pair.1)).size >= 6
  expect wanted.count(pair => pair.0 != pair.1) >= 9
}
