// Helpers for writing small towns in tests.
import ./day { Day, Route, Stop, run }
import ./firms { ByFirm }
import ./town { Job, Place, Town }

// Reads a place's name, such as "C4".
pub fn at(name: Str) -> Place {
  Place { column: Int(name[0] - 'A'), row: Int(name[1] - '1') }
}

// By default, the window is the whole day.
pub fn move(
  number: Int,
  from: Str,
  to: Str,
  rooms: Int = 1,
  ready: Int = 0,
  due: Int = 1439,
) -> Job {
  Job { number, from: at(from), to: at(to), rooms, ready, due }
}

// Reads routes such as "+1 +2 -2 -1", where + loads a job and - unloads it.
pub fn routes_in(town: Town, you: Str = "", ox: Str = "", swift: Str = "") -> ByFirm<Route> {
  ByFirm { you: route_in(town, you), ox: route_in(town, ox), swift: route_in(town, swift) }
}

pub fn route_in(town: Town, stops: Str) -> Route {
  stops.words().map(word => {
    number = word.to_int() else panic("a stop is a signed job number")
    Stop { work: if number > 0 { :load } else { :unload }, job: town.jobs[number.abs() - 1] }
  })
}

pub fn day_of(town: Town, you: Str = "", ox: Str = "", swift: Str = "") -> Day {
  run(town, routes_in(town, you, ox, swift)) else panic("these routes can be driven")
}
