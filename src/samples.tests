// Helpers for writing small towns in tests.
import ./town { Job, Place }

// Reads a place's name, such as "C4".
pub fn at(name: Str) -> Place {
  Place { column: Int(name[0] - 'A'), row: Int(name[1] - '1') }
}

// By default, the window is the whole day.
pub fn move(
  number: Int,
  from: Str,
  to: Str,
  rooms: Int = 1,
  ready: Int = 0,
  due: Int = 1439,
) -> Job {
  Job { number, from: at(from), to: at(to), rooms, ready, due }
}
