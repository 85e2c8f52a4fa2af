// Types lines at the real main, and returns what it prints. Call these inside `with_game`, which is
// in main.tests.
import server/scenarios { run_command }

// Returns what's printed from the end of `earlier` until the game waits for the line after `line`.
pub fn reply_in_town(seed: u64, earlier: Str, line: Str) -> Text {
  farewell = "You leave before the bidding is over. This was town {seed}.\n"
  before = run_command("--seed {seed}", input: earlier).stdout.trim_suffix(farewell)
  after = run_command("--seed {seed}", input: "{earlier}{line}\n").stdout.trim_suffix(farewell)
  after.strip_prefix(before) else panic("the two games begin alike")
}

// Returns the screen of the job that's up for bids after this line, with its prompt.
pub fn job_after(seed: u64, earlier: Str, line: Str) -> Text {
  reply_in_town(seed, earlier, line).cut_text("\n\n").1 else panic("a job follows the bids")
}

pub fn prompt_for(job: Int) -> Text {
  "Your bid for job {job}? (dollars, pass, jobs, quote N, route, map, help)\n"
}

pub fn prompt_with_offer(job: Int) -> Text {
  "Your bid for job {job}? (dollars, pass, jobs, quote N, offer N, route, map, help)\n"
}

// After these lines in town 72, you have job 2, and neither rival can fit it.
pub const stuck_in_town_72 = "pass\n0\n" + "pass\n".repeat(5)

pub const give_a_job =
  "Give a job that you've won, and the most that you'll pay, as in: offer 3 90\n"

// A line of each kind that's refused, and all that's said to it.
pub const mistakes: List<(Text, Text)> = [
  ("oops", "Type a bid in dollars, or pass. For the other commands, type help.\n"),
  ("", "Type a bid in dollars, or pass. For the other commands, type help.\n"),
  ("score ox", "Type a bid in dollars, or pass. For the other commands, type help.\n"),
  ("s 1", "Type a bid in dollars, or pass. For the other commands, type help.\n"),
  ("-4", "A bid is a whole number of dollars, 0 or more.\n"),
  ("9".repeat(30), "That's more money than there is. To stay out of this one, type pass.\n"),
  ("quote 13", "Give the number of a job on the list, as in: quote 7\n"),
  ("route mule", "Give the name of a firm, as in: route ox\n"),
  ("offer", give_a_job),
  ("offer 12 50", "Job 12 isn't yours.\n"),
]
