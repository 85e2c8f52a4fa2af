// Reads what the game prints, as a player would.
import /src/town { Place }

// Reads the first word as a number, such as "12", "-$1,234" or "*$96.".
pub fn number_in(text: Str) -> Int {
  word = text.words().first() else ""
  word.trim_chars(ascii_set("*.")).replace("$", "").replace(",", "").to_int()
    else panic("{text} doesn't start with a number")
}

// Reads a time, such as "09:30".
pub fn minutes_in(time: Str) -> Int { 60 * number_in(time[..2]) + number_in(time[3..5]) }

// This is kept apart from the game's own `miles_between`, which it checks.
pub fn blocks_apart(a: Place, b: Place) -> Int {
  max(a.column, b.column) - min(a.column, b.column) + max(a.row, b.row) - min(a.row, b.row)
}
