// What the player can type.
import ./auction { Bid }

pub type Command = bid(Bid) | pass | jobs | help | quit

pub table Mistake | message: Str {
  unknown         | "Type a bid in dollars, or pass. For the other commands, type help."
  bad_bid         | "A bid is a whole number of dollars, 0 or more."
  huge_bid        | "That's more money than there is. To stay out of this one, type pass."
}

pub fn parse(line: [u8]) -> Command {
  text = line.utf8_lossy().lower_ascii()
  match text.words().list() {
    ["pass" | "p"] => :pass
    ["jobs" | "j"] => :jobs
    ["help" | "h" | "?"] => :help
    ["quit"] => :quit
    ["bid", amount] => :bid(parse_bid(amount))
    [amount] if amount.bytes.any(byte => byte.is_digit()) => :bid(parse_bid(amount))
    else => fail Mistake.unknown
  }
}

fn parse_bid(amount: Str) -> Bid {
  digits = amount.trim_prefix("$")
  if digits.is_empty() or not digits.bytes.all(byte => byte.is_digit()) { fail Mistake.bad_bid }
  digits.to_int() else fail Mistake.huge_bid
}
