// Shows one wagon's route, stop by stop.
import unicode
import ./costs { miles_home, minutes_late }
import ./day { Day, Visit, rooms_aboard }
import ./firms { Firm }
import ./town { Job, minutes_per_mile }
import ./words { address, clock, household }

// The stops of the `marked` job get a star.
pub fn timetable(day: Day, firm: Firm, marked: Job? = none) -> Text {
  trip = day.trips.of(firm)
  last = trip.last() else return "The wagon stays in its yard at {address(firm.yard)}.\n"
  var lines: List<List<Text>> = [[" ", "Miles", "To", "Time", "Work", "Aboard"]]
  for at, visit in trip {
    lines.push([
      if visit.stop.job == marked { "*" } else { "" },
      "{visit.miles}",
      address(visit.stop.place()),
      "{clock(visit.starts)}-{clock(visit.ends)}",
      "{visit.stop.work} {visit.stop.job.number} {household(visit.stop.job)}",
      "{rooms_aboard(trip[..at + 1])}",
      troubles(visit).join(", "),
    ])
  }

  home = miles_home(day, firm)
  lines.push(["", "{home}", address(firm.yard), clock(last.ends + home * minutes_per_mile), "home"])
  unicode.format_table(lines, [:left, :right, :left, :left, :left, :right])
}

fn troubles(visit: Visit) -> List<Text> {
  var found = List<Text>()
  if visit.stop.work == :unload and visit.starts > visit.arrives {
    found.push("waits {visit.starts - visit.arrives} min at the door")
  }

  if minutes_late(visit) > 0 { found.push("{minutes_late(visit)} min late") }
  found
}
