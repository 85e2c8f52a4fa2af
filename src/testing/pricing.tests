// A slow, plain model of what a job costs. It's kept apart from quotes.stet, which it checks.
import /src/costs { fines, miles }
import /src/day { Day, Departure, Stop, run }
import /src/firms { Firm }
import /src/town { Job }

// What the day costs a firm that answers for its own miles and for everyone's fines.
pub fn bill(day: Day, firm: Firm, rate: Int) -> Int {
  miles(day, firm) * rate + Firm.all.sum(each => fines(day, each))
}

// Tries the job's stops at every pair of places in the firm's route. `leaving` is any household
// that's to leave with no wagon's help.
pub fn model_cost(day: Day, job: Job, firm: Firm, rate: Int, leaving: Departure? = none) -> Int? {
  var costs = List<Int>()
  stops = day.route(firm).size
  for load_at in 0..=stops {
    for unload_at in load_at + 1..=stops + 1 {
      var routes = day.routes()
      routes.of(firm).insert(load_at, Stop { work: :load, job })
      routes.of(firm).insert(unload_at, Stop { work: :unload, job })
      changed = run(day.town, routes, leaving) else continue
      costs.push(bill(changed, firm, rate) - bill(day, firm, rate))
    }
  }

  costs.min()
}
