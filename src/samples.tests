// Helpers for writing small towns in tests, pricing jobs plainly and reading what the game prints.
import ./auction { Bid, Bids }
import ./costs { fines, miles }
import ./day { Day, Departure, Route, Stop, run }
import ./firms { ByFirm, Firm }
import ./town { Job, Place, Town }

// Reads a place's name, such as "C4".
pub fn at(name: Str) -> Place {
  Place { column: Int(name[0] - 'A'), row: Int(name[1] - '1') }
}

// By default, the window is the whole day.
pub fn move(
  number: Int,
  from: Str,
  to: Str,
  rooms: Int = 1,
  ready: Int = 0,
  due: Int = 1439,
) -> Job {
  Job { number, from: at(from), to: at(to), rooms, ready, due }
}

// Reads routes such as "+1 +2 -2 -1", where + loads a job and - unloads it.
pub fn routes_in(town: Town, you: Str = "", ox: Str = "", swift: Str = "") -> ByFirm<Route> {
  ByFirm { you: route_in(town, you), ox: route_in(town, ox), swift: route_in(town, swift) }
}

pub fn route_in(town: Town, stops: Str) -> Route {
  stops.words().map(word => {
    number = word.to_int() else panic("a stop is a signed job number")
    Stop { work: if number > 0 { :load } else { :unload }, job: town.jobs[number.abs() - 1] }
  })
}

pub fn day_of(town: Town, you: Str = "", ox: Str = "", swift: Str = "") -> Day {
  run(town, routes_in(town, you, ox, swift)) else panic("these routes can be driven")
}

// What the day costs a firm that answers for its own miles and for everyone's fines.
pub fn bill(day: Day, firm: Firm, rate: Int) -> Int {
  miles(day, firm) * rate + Firm.all.sum(each => fines(day, each))
}

// Tries the job's stops at every pair of places in the firm's route. `leaving` is any household
// that's to leave with no wagon's help.
pub fn model_cost(day: Day, job: Job, firm: Firm, rate: Int, leaving: Departure? = none) -> Int? {
  var costs = List<Int>()
  stops = day.route(firm).size
  for load_at in 0..=stops {
    for unload_at in load_at + 1..=stops + 1 {
      var routes = day.routes()
      routes.of(firm).insert(load_at, Stop { work: :load, job })
      routes.of(firm).insert(unload_at, Stop { work: :unload, job })
      changed = run(day.town, routes, leaving) else continue
      costs.push(bill(changed, firm, rate) - bill(day, firm, rate))
    }
  }

  costs.min()
}

pub fn bid_of(bids: Bids, firm: Firm) -> Bid { bids.of(firm) else panic("{firm} doesn't pass") }

// Reads the first word as a number, such as "12", "-$1,234" or "*$96.".
pub fn number_in(text: Str) -> Int {
  word = text.words().first() else ""
  word.trim_chars(ascii_set("*.")).replace("$", "").replace(",", "").to_int()
    else panic("{text} doesn't start with a number")
}

// Reads a time, such as "09:30".
pub fn minutes_in(time: Str) -> Int { 60 * number_in(time[..2]) + number_in(time[3..5]) }

// This is kept apart from the game's own `miles_between`, which it checks.
pub fn blocks_apart(a: Place, b: Place) -> Int {
  max(a.column, b.column) - min(a.column, b.column) + max(a.row, b.row) - min(a.row, b.row)
}
