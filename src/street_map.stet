// Draws the town, with one wagon's route on it.
import ./day { Day }
import ./firms { Firm }
import ./town { Job, Place, columns, rows }

// A block is this many characters wide and two lines high, which leaves room for "+11-12".
const block_width = 7
const margin = 5

type Canvas { lines: List<List<u8>> }

// Marks where each of `jobs` is loaded and unloaded, as +3 and -3.
pub fn street_map(day: Day, firm: Firm, jobs: [Job]) -> Text {
  var canvas = Canvas.new(), from = firm.yard
  for to in day.route(firm).map(stop => stop.place()) + [firm.yard] {
    canvas.draw_drive(from, to)
    from = to
  }

  for row in 0..rows {
    for column in 0..columns {
      place = Place { column, row }
      canvas.write(x_of(place), y_of(place), label(place, jobs))
    }
  }

  canvas.lines.map(line => "{line.utf8_lossy().trim_end()}\n").join("")
}

fn label(place: Place, jobs: [Job]) -> Text {
  if Firm.all.first_where(firm => firm.yard == place) is some(owner) { return owner.title }
  loads = jobs.filter(job => job.from == place).map(job => "+{job.number}")
  unloads = jobs.filter(job => job.to == place).map(job => "-{job.number}")
  (loads + unloads).join("")
}

fn x_of(place: Place) -> Int { margin + place.column * block_width }

fn y_of(place: Place) -> Int { 1 + 2 * place.row }

// Returns the bare grid, with a dot at each corner.
fn Canvas.new() -> Canvas {
  var canvas = Canvas {
    lines: List.filled(2 * rows, List.filled(margin + columns * block_width, u8(' '))),
  }

  for row in 0..rows {
    for column in 0..columns {
      place = Place { column, row }
      canvas.write(x_of(place), 0, "{Char('A' + u8(column))}")
      canvas.write(0, y_of(place), "{row + 1}")
      canvas.write(x_of(place), y_of(place), ".")
    }
  }

  canvas
}

// Centers the text on x.
fn Canvas.write(edit self, x: Int, y: Int, text: Str) {
  for at, byte in text.bytes { @lines[y][x - text.size / 2 + at] = byte }
}

// Any way through the grid is as short as another, so this goes along the row, and then the column.
fn Canvas.draw_drive(edit self, from: Place, to: Place) {
  for x in min(x_of(from), x_of(to))..=max(x_of(from), x_of(to)) { @write(x, y_of(from), "=") }
  for y in min(y_of(from), y_of(to))..=max(y_of(from), y_of(to)) {
    if y != y_of(from) { @write(x_of(to), y, "|") }
  }
}
