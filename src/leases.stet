// Makes up a town's jobs.
import random { Rng }
import ./firms { Firm }
import ./town {
  Job, Place, Town, columns, day_starts, job_count, miles_between, minutes_per_mile,
  minutes_per_room, rows,
}

const shortest_move = 3  // This is in miles.
const chance_of_taking_a_vacated_home = 0.5

pub fn draw_town(edit rng: Rng) -> Town {
  var unused = all_homes(), vacated = List<Job>(), jobs = List<Job>()
  rng.shuffle(edit unused)
  for number in 1..=job_count {
    previous_tenant = if not vacated.is_empty() and rng.chance(chance_of_taking_a_vacated_home) {
      some(vacated.remove(rng.below(vacated.size)))
    } else {
      none
    }

    to = previous_tenant?.from else (unused.pop() else panic("there are more homes than jobs"))
    far_enough = unused.find_where(home => miles_between(home, to) >= shortest_move)
      else panic("more homes are far from any place than the jobs can use up")
    from = unused.remove(far_enough)
    job = draw_job(edit rng, number, from, to, previous_tenant)
    jobs.push(job)
    vacated.push(job)
  }

  Town { jobs }
}

fn all_homes() -> List<Place> {
  var homes = List<Place>()
  for row in 0..rows {
    for column in 0..columns { homes.push(Place { column, row }) }
  }

  homes.filter(home => Firm.all.all(firm => firm.yard != home))
}

// The window is long enough for a wagon that has nothing else to do, as long as the previous tenant
// leaves on time.
fn draw_job(edit rng: Rng, number: Int, from: Place, to: Place, previous_tenant: Job?) -> Job {
  rooms = rng.between(1, 6)
  ready = day_starts + 30 * rng.between(1, 10)
  handling = rooms * minutes_per_room
  arrives = ready + handling + miles_between(from, to) * minutes_per_mile
  emptied = previous_tenant.map(tenant => tenant.ready + tenant.handling_minutes()) else arrives
  due = (max(arrives, emptied) + handling + rng.between(20, 120)).round_up(15)
  Job { number, from, to, rooms, ready, due }
}
