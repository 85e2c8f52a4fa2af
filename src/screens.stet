// What the player reads.
import unicode
import ./town { Town }
import ./words { address, clock, household }

pub fn job_list(town: Town) -> Text {
  var lines: List<List<Text>> = [["Job", "Family", "Move", "Rooms", "Window", "After"]]
  for job in town.jobs {
    lines.push([
      "{job.number}",
      household(job),
      "{address(job.from)} to {address(job.to)}",
      "{job.rooms}",
      "{clock(job.ready)}-{clock(job.due)}",
      town.tenant(job.to).map(tenant => "job {tenant.number}") else "",
    ])
  }

  unicode.format_table(lines, [:right, :left, :left, :right])
}
