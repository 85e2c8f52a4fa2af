import ./testing/games { game_after }

test "the map has the route that you'd get by winning, and leaves out the rivals' jobs" {
  var game = game_after(1, [none, 0])
  shown = map(game)
  _ = game.bid(0)
  expect shown.starts_with(street_map(game.market.day, :you, game.market.day.town.jobs[1..]))
  expect shown.contains("if you win job 3.")
}
