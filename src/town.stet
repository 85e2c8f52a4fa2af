// The town on Moving Day: its streets, and the households that have to move.

// The streets are a grid, and each block is a mile long.
pub const columns = 10
pub const rows = 6
pub type Column = Int where 0 <= it < columns
pub type Row = Int where 0 <= it < rows
pub data Place { column: Column, row: Row }

pub const minutes_per_mile = 4
pub const minutes_per_room = 4  // Loading takes this long, and so does unloading.
pub const wagon_capacity = 8    // This is in rooms of furniture.
pub const day_starts = 8 * 60   // Times are in minutes after midnight.

pub const job_count = 12
pub type JobNumber = Int where 1 <= it <= job_count
pub type Rooms = Int where 1 <= it <= wagon_capacity
pub type TimeOfDay = Int where 0 <= it < 24 * 60

// Loading can't start before `ready`, and unloading is late if it ends after `due`.
pub data Job {
  number: JobNumber,
  from: Place,
  to: Place,
  rooms: Rooms,
  ready: TimeOfDay,
  due: TimeOfDay,
}

// The jobs are in the order in which they're auctioned.
pub data Town { jobs: List<Job> } where can_all_move(jobs)

pub fn miles_between(a: Place, b: Place) -> Int {
  claim result >= 0
  claim (result == 0) == (a == b)

  (a.column - b.column).abs() + (a.row - b.row).abs()
}

// Returns how long it takes to load the job, or to unload it.
pub fn Job.handling_minutes(self) -> Int { @rooms * minutes_per_room }

// Returns the job of the household that lives at this place in the morning.
pub fn Town.tenant(self, home: Place) -> Job? { @jobs.first_where(job => job.from == home) }

// No two households share a home, before or after the move, and whoever vacates a home is listed
// before whoever moves in. So by the time that a job is auctioned, the one that it waits for is
// already on a route.
pub fn can_all_move(jobs: [Job]) -> Bool {
  every i, job in jobs {
    job.number == i + 1 and job.from != job.to and jobs[..i].all(earlier => {
      earlier.from != job.from and earlier.to != job.to and earlier.to != job.from
    })
  }
}
