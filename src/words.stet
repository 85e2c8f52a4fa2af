// How places, times and households are written.
import ./town { Job, Place, job_count }

const surnames: [Str; job_count] = [
  "Abbott", "Baptiste", "Chen", "Dunne", "Eriksen", "Fofana",
  "Garza", "Hale", "Ito", "Jarvis", "Kowal", "Levy",
]

pub fn household(job: Job) -> Str { surnames[job.number - 1] }

pub fn address(place: Place) -> Text { "{Char('A' + u8(place.column))}{place.row + 1}" }

pub fn clock(minutes: Int) -> Text { "{(minutes / 60).zero_pad(2)}:{(minutes % 60).zero_pad(2)}" }

expect address(Place { column: 9, row: 0 }) == "J1"
expect clock(8 * 60 + 5) == "08:05"
