// Reads what the game prints, as a player would.
import /src/game { Game }
import /src/screens/job_list { job_list }
import /src/town { Place }
import ./towns { at }

// Reads the first word as a number, such as "12", "-$1,234" or "*$96.".
pub fn number_in(text: Str) -> Int {
  word = text.words().first() else ""
  word.trim_chars(ascii_set("*.")).replace("$", "").replace(",", "").to_int()
    else panic("{text} doesn't start with a number")
}

// Reads a time, such as "09:30".
pub fn minutes_in(time: Str) -> Int { 60 * number_in(time[..2]) + number_in(time[3..5]) }

// Returns the rest of the first line that has this label.
pub fn text_after(text: Str, label: Str) -> Text {
  rest = text.cut_text(label).1 else panic("there's no {label}")
  rest.lines()[0]
}

// Returns the amount just before this label in a line, or 0 if the label isn't there.
pub fn amount_before(line: Str, label: Str) -> Int {
  (start, rest) = line.cut_text(label)
  if rest is none { 0 } else { number_in(start.words().last() else "") }
}

// Returns the lines with one space between their words, so that a table's widths don't matter.
pub fn squeezed_lines(text: Str) -> List<Text> {
  text.lines().map(line => line.words().list().join(" "))
}

// Reads the firms' titles from the "Tie order" line.
pub fn printed_tie_order(text: Str) -> List<Text> {
  text_after(text, "Tie order: ").trim_suffix(".").split_text(", ").map(title => "{title}")
}

// Returns the cost that the job list shows, if it shows one.
pub fn listed_cost(game: Game, number: Int) -> Int? {
  job_list(game).lines()[number].cut_text("would cost you ").1.map(number_in)
}

// Reads a printed quote's charge for holding up rivals.
pub fn charge_for_holdups(shown: Str) -> Int {
  amount_before(text_after(shown, " more miles at "), " for holding up rivals")
}

// Adds up the miles in the first column of a printed route.
pub fn printed_miles(text: Str) -> Int {
  text.lines().filter_map(line => line.trim_prefix("*").words().first()?.to_int()).sum()
}

// Works out a printed route's miles and fines from its addresses and times alone.
pub fn price_of(text: Str, game: Game) -> Int {
  var here = at("E5"), price = 0
  for line in text.lines() {
    (place, fine) = match line.trim_prefix("*").words().list() {
      [_, place, _, "load" | "home", ..] => (at(place), 0)
      [_, place, time, "unload", number, ..] => {
        job = game.market.day.town.jobs[number_in(number) - 1]
        (at(place), 2 * max(minutes_in(time[6..]) - job.due, 0))
      }
      else => continue
    }

    price += blocks_apart(here, place) * game.rates.you + fine
    here = place
  }

  expect here == at("E5")
  price
}

// This is kept apart from the game's own `miles_between`, which it checks.
pub fn blocks_apart(a: Place, b: Place) -> Int {
  max(a.column, b.column) - min(a.column, b.column) + max(a.row, b.row) - min(a.row, b.row)
}
