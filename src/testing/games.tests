// Plays games for the tests.
import random
import /src/auction { Bid, Bids }
import /src/firms { Firm }
import /src/game { Game }
import /src/market { Sale }
import /src/town { Job }

pub fn bid_of(bids: Bids, firm: Firm) -> Bid { bids.of(firm) else panic("{firm} doesn't pass") }

// Returns the game after these bids, where none is a pass.
pub fn game_after(seed: u64, bids: [Bid?]) -> Game {
  var game = Game.new(seed)
  for bid in bids { _ = game.bid(bid) }
  game
}

pub fn offerable(game: Game) -> List<Job> {
  game.market.day.town.jobs.filter(job => game.market.refusal(job) is none)
}

pub type Offset = Int where -1 <= it <= 1  // With this, a bid just wins, ties or just loses.

// Returns the lower of the rivals' sealed bids, by passing in a copy of the game.
pub fn bid_to_match(game: Game) -> Int {
  var trial = copy game
  trial.bid(none).price
}

// Returns the lower of the rivals' sealed bids in an offer, or the most there is if both pass.
fn offer_to_match(game: Game, job: Job) -> Int {
  var trial = copy game
  trial.offer(job, Int.max_value()).price
}

// How a random player behaves. Those who don't bid pass.
pub data Player {
  bid_chance: F64,
  highest_bid: Bid = 0,
  offer_chance: F64,           // This is for each job that may be offered, before each sale.
  offers_close: Bool = false,  // Whether an offer's bid is within $1 of the rivals' lowest.
}

// A line that changed the game, by selling the job that was up, or by offering one.
pub data Turn { before: Game, is_offer: Bool, sale: Sale, after: Game }

pub fn Turn.is_handover(self) -> Bool { @is_offer and @sale.winner != :you }

// Plays a whole game at random, with offers in any order and any number between two sales.
pub fn random_turns(seed: u64, player: Player) -> List<Turn> {
  var rng = random.new(seed), game = Game.new(seed), turns = List<Turn>()
  while not game.is_over() {
    var jobs = offerable(game)
    rng.shuffle(edit jobs)
    for job in jobs {
      if not rng.chance(player.offer_chance) { continue }
      most = if player.offers_close {
        max(min(offer_to_match(game, job), 9999) + rng.between(-1, 1), 0)
      } else {
        rng.below(500)
      }

      before = game
      sale = game.offer(job, most)
      turns.push(Turn { before, is_offer: true, sale, after: game })
    }

    bid: Bid? = if rng.chance(player.bid_chance) {
      rng.between(0, player.highest_bid)
    } else {
      none
    }

    before = game
    sale = game.bid(bid)
    turns.push(Turn { before, is_offer: false, sale, after: game })
  }

  turns
}

// Plays each of the first towns at random.
pub fn turns_in_first_towns(towns: Int, player: Player) -> List<Turn> {
  List.filled_by(towns, seed => random_turns(u64(seed), player)).join([])
}
