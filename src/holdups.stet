// Finds the jobs behind a charge for holding up a rival.
import ./costs { fine_per_minute, fines, minutes_late }
import ./day { Day }
import ./firms { Firm }
import ./town { Job }

// A job whose fine is changed by another firm's new route. The times are the end of its unloading.
// `added_fine` is below $0 only if a taker empties a home sooner than was supposed. The rivals'
// quotes aren't shown, so the player only sees fines that rise.
pub data Holdup { firm: Firm, job: Job, ended: Int, ends: Int, added_fine: Int }

// Compares two timings of the firm's route, and lists the holdups in the order of unloading.
pub fn holdups(before: Day, after: Day, firm: Firm) -> List<Holdup> {
  proved require before.route(firm) == after.route(firm)

  // They account for every dollar by which the firm's fines change.
  claim result.sum(holdup => holdup.added_fine) == fines(after, firm) - fines(before, firm)

  var found = List<Holdup>()
  planned = before.trips.of(firm)
  trip = after.trips.of(firm)
  for at, visit in trip {
    invariant found.sum(holdup => holdup.added_fine)
      == (trip[..at].sum(minutes_late) - planned[..at].sum(minutes_late)) * fine_per_minute

    added_fine = (minutes_late(visit) - minutes_late(planned[at])) * fine_per_minute
    if added_fine == 0 { continue }
    found.push(Holdup {
      firm,
      job: visit.stop.job,
      ended: planned[at].ends,
      ends: visit.ends,
      added_fine,
    })
  }

  found
}
