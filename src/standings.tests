import ./testing/games { game_after }

test "firms with equal profits stand in the order You, Ox, Swift" {
  var game = Game.new(4)
  expect standings(game).map(row => row.firm) == [:you, :ox, :swift]
  _ = game.bid(100)
  expect standings(game).map(row => row.firm) == [:ox, :swift, :you]
}

test "a job that's handed over is the taker's, whose miles are priced at the gossip's rate" {
  var game = game_after(4, [100])
  _ = game.offer(game.market.job(1), 150)
  expect (game.rates.swift, game.gossip.rate(:swift)) == (9, 11)
  expect standings(game) == [
    Standing { firm: :swift, jobs: 1, miles: 6, takings: 101, profit: 101 - 6 * 11 },
    Standing { firm: :ox, jobs: 0, miles: 0, takings: 0, profit: 0 },
    Standing { firm: :you, jobs: 0, miles: 0, takings: -1, profit: -1 },
  ]
}

test "a rival stands where its guessed profit puts it, even if its true one is above yours" {
  game = game_after(4, [none, none])
  expect game.profit(:ox) == 13
  expect standings(game).map(row => (row.firm, row.profit)) == [(:swift, 62), (:you, 0), (:ox, -1)]
}
