// Bids for Moving Day: a lowest-bid contest among three moving firms.
import cli
import io
import ./game { Game }
import ./replies { reply }
import ./report
import ./screens

// Bid against two rival movers for the jobs of Moving Day.
data Options {
  seed: u64?,  // play the town with this number, and not a random one
}

Options is cli.Cli { seed as "--seed N" }

// All that's printed is the greeting, a prompt or a reply, which are proved to keep the rivals'
// secrets, or else the farewell.
claim before io.write_stdout(printed) {
  (any screens.greeting returned text { printed == text.bytes })
    or (any screens.prompt returned text { printed == text.bytes })
    or (any reply returned answer { answer is some(text) and printed == text.bytes })
    or (any report.farewell returned text { printed == text.bytes })
}

// Each reply is to the line that was just typed, and none follows the farewell, which gives the
// town's number.
claim before reply(_, line) {
  last io.Reader.read_line returned some(typed) and line == typed and not report.farewell called
}

// There's no other way to print, once the options have been read.
claim never uses Stdout except [io.write_stdout, cli.read, cli.report]

fn play(seed: u64) {
  claim never uses Log

  var game = Game.new(seed), input = io.stdin()
  io.write_stdout(screens.greeting(game))
  while not game.is_over() {
    io.write_stdout(screens.prompt(game))
    line = input.read_line() else break
    text = reply(edit game, line) else break
    io.write_stdout(text)
  }

  if not game.is_over() { io.write_stdout(report.farewell(game)) }
}

fn main() -> u8 {
  options = cli.read<Options>("moving-day") catch e { return cli.report(e) }

  // With fewer seeds, a player could try them all to find this town's, and so its secrets.
  seed = options.seed else Random.bytes(8).load_le64(0)
  play(seed) catch e { return io.report(1, "moving-day: {e}") }

  0
}
