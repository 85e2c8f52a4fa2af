// What a day costs each firm, in whole dollars.
import ./day { Day, Visit, last_place, rooms_aboard }
import ./firms { Firm }
import ./town { Place, miles_between }

pub const fine_per_minute = 2

// What a firm pays to drive a mile. Each firm knows only its own.
pub const lowest_rate = 8
pub const highest_rate = 12
pub type Rate = Int where lowest_rate <= it <= highest_rate

pub fn minutes_late(visit: Visit) -> Int {
  if visit.stop.work == :unload { max(visit.ends - visit.stop.job.due, 0) } else { 0 }
}

pub fn fines(day: Day, firm: Firm) -> Int {
  // The fine is $2 for each minute by which an unloading ends after its window.
  claim result
    == 2 * day.trips.of(firm).sum(visit => {
      if visit.stop.work == :unload and visit.ends > visit.stop.job.due {
        visit.ends - visit.stop.job.due
      } else {
        0
      }
    })

  day.trips.of(firm).sum(minutes_late) * fine_per_minute
}

pub fn miles_home(day: Day, firm: Firm) -> Int {
  miles_between(last_place(firm, day.trips.of(firm)), firm.yard)
}

pub fn miles(day: Day, firm: Firm) -> Int {
  // A wagon drives from its yard to each of its stops in turn, and back.
  claim result == range_list(0, day.trips.of(firm).size + 1).sum(leg => {
    miles_between(waypoint(day, firm, leg - 1), waypoint(day, firm, leg))
  })

  // The proof about a handover's profits needs the miles of a day that's only supposed.
  claim never panics
  claim terminates

  prove every visit in day.trips.of(firm) { 0 <= visit.miles <= 14 }
  day.trips.of(firm).sum(visit => visit.miles) + miles_home(day, firm)
}

// Returns the place of this stop, or the yard for the start and the end of the day.
spec fn waypoint(day: Day, firm: Firm, at: Int) -> Place {
  if day.trips.of(firm).get(at) is some(visit) { visit.stop.place() } else { firm.yard }
}

pub fn empty_miles(day: Day, firm: Firm) -> Int {
  trip = day.trips.of(firm)
  var empty = miles_home(day, firm)
  for done, visit in trip {
    if rooms_aboard(trip[..done]) == 0 { empty += visit.miles }
  }

  empty
}

// A wagon that's only held up drives no farther.
pub proof fn same_route_same_miles(a: Day, b: Day, firm: Firm) {
  require a.route(firm) == b.route(firm)
  claim miles(a, firm) == miles(b, firm)

  spec first = a.trips.of(firm)
  spec second = b.trips.of(firm)
  prove every i in 0..first.size { first[i].miles == second[i].miles }
}
