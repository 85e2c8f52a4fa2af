// Bids for Moving Day: a lowest-bid contest among three moving firms.
import cli
import io
import ./game { Game }
import ./replies { reply }
import ./screens

// Bid against two rival movers for the jobs of Moving Day.
data Options {
  seed: u64?,  // play the town with this number, and not a random one
}

Options is cli.Cli { seed as "--seed N" }

fn play(seed: u64) {
  var game = Game.new(seed), input = io.stdin()
  io.write_stdout(screens.welcome(game) + "\n" + screens.next_job(game))
  while not game.is_over() {
    io.write_stdout(screens.prompt(game))
    line = input.read_line() else break
    text = reply(edit game, line) else break
    io.write_stdout(text)
  }

  if not game.is_over() {
    io.write_stdout("You leave before the bidding is over. This was town {game.seed}.\n")
  }
}

fn main() -> u8 {
  options = cli.read<Options>("moving-day") catch e { return cli.report(e) }

  // With fewer seeds, a player could try them all to find this town's, and so its secrets.
  seed = options.seed else Random.bytes(8).load_le64(0)
  play(seed) catch e { return io.report(1, "moving-day: {e}") }

  0
}
