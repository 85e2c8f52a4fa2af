// Prices a job that you've won and might hand over. No firm's rate is kept here.
import ./costs { Rate, fines, miles }
import ./day { Day, leaves_out }
import ./firms { Firm }
import ./quotes { Quote, added_cost, quote, takes_on }
import ./town { Job }

// What you'd save by being rid of a job, which `offer N` shows before you make the offer. `day` is
// the supposed day that achieves it (see day.stet).
pub type OfferPreview {
  pub readonly job: Job,
  pub readonly day: Day,
  pub readonly fewer_miles: Int,
  pub readonly own_fines: Int,
  pub readonly rivals_fines: Int,  // You're credited with the fines that you spare the rivals.
}
  // The only household that's supposed to leave by itself is the offered job's.
  claim @day.supposed?.job == @job

pub fn OfferPreview.new(day: Day, job: Job) -> OfferPreview {
  claim result.job == job and day.without(job) == result.day and leaves_out(day, result.day, job)

  // The saving is exactly what the job adds to the supposed day's costs.
  claim every rate: Rate {
    result.saving(rate) == added_cost(result.day, day, :you, rate)
  }

  // So are the parts that the player is shown.
  claim result.fewer_miles == miles(day, :you) - miles(result.day, :you)
  claim result.own_fines == fines(day, :you) - fines(result.day, :you)

  supposed = day.without(job) else panic("a job that you've won can be left out")
  OfferPreview {
    job,
    fewer_miles: miles(day, :you) - miles(supposed, :you),
    own_fines: fines(day, :you) - fines(supposed, :you),
    rivals_fines: Firm.you.rivals().sum(rival => fines(day, rival) - fines(supposed, rival)),
    day: supposed,
  }
}

pub fn OfferPreview.saving(self, rate: Rate) -> Int {
  @fewer_miles * rate + @own_fines + @rivals_fines
}

// Fits the job into a rival's route in the supposed day. The rival really loads it, sooner or later
// than you would have, so any firm's fines may rise or fall.
pub fn OfferPreview.quote(self, firm: Firm, rate: Rate) -> Quote? {
  // It's the cheapest fit at this rate.
  claim result == quote(@day, firm, rate, @job)
  claim if result is some(found) {
    found.cost() == added_cost(@day, found.day, firm, rate)
      and takes_on(@day, found.day, firm, @job)
  }

  // Its timetable is a real day.
  claim if result is some(found) { found.day.supposed is none }

  // There's no quote only if no fit can be driven.
  claim every possible: Day {
    if takes_on(@day, possible, firm, @job) { result is not none }
  }

  quote(@day, firm, rate, @job)
}
