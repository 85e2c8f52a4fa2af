// What the player can type.
import ./auction { Bid }
import ./firms { Firm }
import ./town { JobNumber }

pub type Command = bid(Bid) | pass | offer(JobNumber, Bid) | show(Screen) | quit

// What the player can look at before bidding.
pub type Screen = jobs | quote(JobNumber) | offer(JobNumber) | route(Firm) | map | score | help

pub table Mistake | message: Str {
  unknown         | "Type a bid in dollars, or pass. For the other commands, type help."
  bad_bid         | "A bid is a whole number of dollars, 0 or more."
  huge_bid        | "That's more money than there is. To stay out of this one, type pass."
  bad_job         | "Give the number of a job on the list, as in: quote 7"
  bad_firm        | "Give the name of a firm, as in: route ox"
  bad_offer       | "Give a job that you've won, and the most that you'll pay, as in: offer 3 90"
}

pub fn parse(line: [u8]) -> Command {
  text = line.utf8_lossy().lower_ascii()
  match text.words().list() {
    ["pass" | "p"] => :pass
    ["jobs" | "j"] => :show(:jobs)
    ["quote", number] => :show(:quote(parse_job(number) else fail Mistake.bad_job))
    ["quote"] => fail Mistake.bad_job
    ["offer", number] => :show(:offer(parse_job(number) else fail Mistake.bad_offer))
    ["offer", number, amount] => parse_offer(number, amount) else fail Mistake.bad_offer
    ["offer", ..] => fail Mistake.bad_offer
    ["route" | "r"] => :show(:route(:you))
    ["route" | "r", name] => :show(:route(Firm.from_name(name) else fail Mistake.bad_firm))
    ["map" | "m"] => :show(:map)
    ["score" | "s"] => :show(:score)
    ["help" | "h" | "?"] => :show(:help)
    ["quit"] => :quit
    ["bid", amount] => :bid(parse_bid(amount))
    [amount] if amount.bytes.any(byte => byte.is_digit()) => :bid(parse_bid(amount))
    else => fail Mistake.unknown
  }
}

fn parse_job(number: Str) -> JobNumber? { JobNumber.of(try number.to_int()) }

fn parse_offer(number: Str, amount: Str) -> Command? {
  most = parse_bid(amount) catch _ { return none }
  :offer(try parse_job(number), most)
}

fn parse_bid(amount: Str) -> Bid {
  digits = amount.trim_prefix("$")
  if digits.is_empty() or not digits.bytes.all(byte => byte.is_digit()) { fail Mistake.bad_bid }
  digits.to_int() else fail Mistake.huge_bid
}
