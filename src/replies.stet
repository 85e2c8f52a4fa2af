// Answers each line that the player types.
import ./auction { Bid }
import ./commands { Command }
import ./game { Game, look_alike }
import ./report
import ./screens
import ./screens/job_offer { refused }
import ./screens/job_quote { next_job }
import ./screens/openings { offer_opening, opening }
import ./town { JobNumber }

// Returns what to print, or none if the player quits.
pub fn reply(edit game: Game, line: [u8]) -> Text? {
  require not game.is_over()

  // A bid or a pass sells one job, and an offer that's allowed puts one up again, with the bid that
  // was typed. Any other line changes nothing.
  claim match typed(line) {
    some(:bid(amount)) => sells_one(old game, game, amount)
    some(:pass) => sells_one(old game, game, none)
    some(:offer(number, most))
      if (old game).market.refusal((old game).market.job(number)) is none =>
        offers_one(old game, game, number, most)
    else => identical(game, old game)
  }

  command = commands.parse(line) catch mistake { return "{mistake.message}\n" }
  match command {
    :bid(amount) => place_bid(edit game, amount)
    :pass => place_bid(edit game, none)
    :offer(number, most) => make_offer(edit game, number, most)
    :show(screen) => screens.show(game, screen)
    :quit => none
  }
}

spec fn typed(line: [u8]) -> Command? {
  commands.parse(line) catch _ { none }
}

spec fn sells_one(before: Game, after: Game, yours: Bid?) -> Bool {
  after.market.sales.last() is some(sale)
    and after.market.sales == before.market.sales + [sale]
    and after.market.offers == before.market.offers
    and sale.bids.you == yours
}

spec fn offers_one(before: Game, after: Game, number: JobNumber, yours: Bid) -> Bool {
  after.market.offers.last() is some(sale)
    and after.market.offers == before.market.offers + [sale]
    and after.market.sales == before.market.sales
    and sale.job.number == number
    and sale.bids.you == yours
}

fn place_bid(edit game: Game, bid: Bid?) -> Text {
  before = game
  sale = game.bid(bid)
  next = if game.is_over() { report.moving_day(game) } else { next_job(game) }
  opening(before, game, sale) + "\n" + next
}

fn make_offer(edit game: Game, number: JobNumber, most: Bid) -> Text {
  job = game.market.job(number)
  if game.market.refusal(job) is some(reason) { return refused(job, reason) }

  before = game
  sale = game.offer(job, most)
  offer_opening(before, game, sale) + "\n" + next_job(game)
}

// Types the same line in two games that differ only in the rivals' secrets. If the bidding goes on,
// and they still agree in all that's public, such as the opened bids, the replies are the same.
pub fn replies_keep_secrets(take a: Game, take b: Game, line: [u8]) -> ProofOnly<Bool> {
  proved require look_alike(a, b, :you)
  claim result

  first = reply(edit a, line)
  second = reply(edit b, line)
  spec goes_on = not a.is_over() and look_alike(a, b, :you)

  // A screen is covered by its own proof.
  prove if typed(line) is some(:show(_)) { first == second } by {
    if typed(line) is some(:show(screen)) { screens.screens_keep_secrets(old a, old b, screen) }
  }

  prove if goes_on and typed(line) is some(:pass) { first == second }
  prove if goes_on and typed(line) is some(:bid(_)) { first == second }
  prove if goes_on and typed(line) is some(:offer(_, _)) { first == second }
  proof_only(not goes_on or first == second)
}
