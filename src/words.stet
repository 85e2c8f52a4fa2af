// How places, times, money and households are written.
import ./firms { Firm }
import ./town { Job, Place, job_count }

const surnames: [Str; job_count] = [
  "Abbott", "Baptiste", "Chen", "Dunne", "Eriksen", "Fofana",
  "Garza", "Hale", "Ito", "Jarvis", "Kowal", "Levy",
]

pub fn household(job: Job) -> Str { surnames[job.number - 1] }

pub fn address(place: Place) -> Text { "{Char('A' + u8(place.column))}{place.row + 1}" }

pub fn clock(minutes: Int) -> Text { "{(minutes / 60).zero_pad(2)}:{(minutes % 60).zero_pad(2)}" }

pub fn dollars(amount: Int) -> Text {
  if amount < 0 { "-${(-amount).with_commas()}" } else { "${amount.with_commas()}" }
}

// Lists the parts of a cost or a saving, and leaves out any fines of $0.
pub fn itemized(miles: Str, own_fines: Int, rivals_fines: Int) -> Text {
  var parts: List<Text> = [miles]
  if own_fines != 0 { parts.push("{dollars(own_fines)} in fines") }
  if rivals_fines != 0 { parts.push("{dollars(rivals_fines)} for holding up rivals") }
  parts.join(", ")
}

// Names the firm in the middle of a sentence.
pub fn mention(firm: Firm) -> Str {
  if firm == :you { "you" } else { firm.title }
}

// Chooses the form of a verb that goes with the firm, as in "You win" and "Ox wins".
pub fn does(firm: Firm, verb: Str) -> Text {
  if firm == :you { "{firm.title} {verb}" } else { "{firm.title} {verb}s" }
}

// Joins the items as in "You, Ox and Swift".
pub fn listed(items: [Text]) -> Text {
  if items.size < 2 { return items.join("") }
  "{items[..items.size - 1].join(", ")} and {items[items.size - 1]}"
}

expect address(Place { column: 9, row: 0 }) == "J1"
expect clock(8 * 60 + 5) == "08:05"
expect clock(24 * 60 + 22) == "24:22"
expect dollars(-1234) == "-$1,234"
