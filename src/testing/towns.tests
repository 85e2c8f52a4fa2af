// Builds small towns and days by hand.
import /src/day { Day, Route, Stop, run }
import /src/firms { ByFirm }
import /src/town { Job, Place, Town }

// Reads a place's name, such as "C4".
pub fn at(name: Str) -> Place {
  Place { column: Int(name[0] - 'A'), row: Int(name[1] - '1') }
}

// By default, the window is the whole day.
pub fn move(
  number: Int,
  from: Str,
  to: Str,
  rooms: Int = 1,
  ready: Int = 0,
  due: Int = 1439,
) -> Job {
  Job { number, from: at(from), to: at(to), rooms, ready, due }
}

// Reads routes such as "+1 +2 -2 -1", where + loads a job and - unloads it.
pub fn routes_in(town: Town, you: Str = "", ox: Str = "", swift: Str = "") -> ByFirm<Route> {
  ByFirm { you: route_in(town, you), ox: route_in(town, ox), swift: route_in(town, swift) }
}

pub fn route_in(town: Town, stops: Str) -> Route {
  stops.words().map(word => {
    number = word.to_int() else panic("a stop is a signed job number")
    Stop { work: if number > 0 { :load } else { :unload }, job: town.jobs[number.abs() - 1] }
  })
}

pub fn day_of(town: Town, you: Str = "", ox: Str = "", swift: Str = "") -> Day {
  run(town, routes_in(town, you, ox, swift)) else panic("these routes can be driven")
}

// Job 2 moves into E4, which job 1 can't empty before 10:08. So it waits, and is 12 minutes late.
pub fn waiting_town() -> Town {
  Town { jobs: [move(1, "E4", "A1", rooms: 2, ready: 600), move(2, "E3", "E4", due: 600)] }
}

// You have job 1 and Ox has job 2, which moves into job 1's old home and ends at 08:52, just when
// it's due. Job 3 is on your way to job 1, so taking it holds Ox up by 8 minutes. As a detour, it
// adds 2 miles, is 2 minutes late and holds Ox up by 16.
pub fn holdup_town(ox_due: Int = 532, is_detour: Bool = false) -> Town {
  third = if is_detour { move(3, "E4", "F4", due: 494) } else { move(3, "E4", "E3", due: 496) }
  Town { jobs: [move(1, "E1", "E6", rooms: 8), move(2, "C1", "E1", due: ox_due), third] }
}
