// Bids for Moving Day: a lowest-bid contest among three moving firms.
import cli
import random
import ./leases
import ./screens

// Bid against two rival movers for the jobs of Moving Day.
data Options {
  seed: u32?,  // play the town with this number, and not a random one
}

Options is cli.Cli { seed as "--seed N" }

fn main() -> u8 {
  options = cli.read<Options>("moving-day") catch e { return cli.report(e) }
  var rng = random.new(options.seed else u32(Random.below(1_000_000)))
  Console.print(screens.job_list(leases.draw_town(edit rng)))
  0
}
