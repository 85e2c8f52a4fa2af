// What `offer N` shows, before you make the offer.
import /src/cost_changes { CostChange, rises }
import /src/firms { Firm }
import /src/game { Game }
import /src/market { Refusal }
import /src/timetable { timetable }
import /src/town { Job, JobNumber }
import /src/words { dollars, itemized }

// Shows what you'd save by handing a job over, what that would make dearer, and what the rivals are
// guessed to make of it.
pub fn job_offer(game: Game, number: JobNumber) -> Text {
  job = game.market.job(number)
  if game.market.refusal(job) is some(reason) { return refused(job, reason) }

  preview = game.preview_offer(job)
  rate = game.rates.you
  miles = "{preview.fewer_miles} fewer miles at {dollars(rate)}"
  parts = itemized(miles, preview.own_fines, preview.rivals_fines)
  guesses = Firm.you.rivals().map(firm => match game.gossip.handover_cost(preview, firm) {
    some(cost) => "Gossip says it would cost {firm.title} about {dollars(cost)}.\n"
    none => "{firm.title} can't fit it.\n"
  })

  "Without job {number} you save {dollars(preview.saving(rate))} ({parts}), by this route:\n"
    + timetable(preview.day, :you)
    + worst_rises(rises(game.market, preview, rate))
    + guesses.join("")
}

fn worst_rises(found: [CostChange]) -> Text {
  [first, ..] = found else return ""
  others = found[1..].first_items(2)
    .map(change => { ", {dollars(change.rise())} for job {change.job.number}" })

  "Handing it over would add about {dollars(first.rise())} to your cost"
    + " for job {first.job.number}{others.join("")}.\n"
}

pub fn refused(job: Job, reason: Refusal) -> Text {
  match reason {
    :not_yours => "Job {job.number} isn't yours.\n"
    :offered_already => "Job {job.number} has been offered already.\n"
  }
}
