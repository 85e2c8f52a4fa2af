test "a bid is a number, with or without a dollar sign or the word" {
  expect parse(each("120", "$120", "  bid 120 ", "BID\t$0120")) == :bid(120)
  expect parse("0") == :bid(0)
}

test "anything else is never taken for a bid" {
  expect parse(each("-5", "1.50", "12O", "1,000", "bid $", "bid less")) fails Mistake.bad_bid
  expect parse(each("", "bid", "10 20", "pass 3", "q")) fails Mistake.unknown
  expect parse([0xff, 0]) fails Mistake.unknown
  expect parse("9223372036854775808") fails Mistake.huge_bid
}

test "a quote needs the number of a job" {
  expect parse("quote 1") == :show(:quote(1)) and parse("Quote 12") == :show(:quote(12))
  expect parse(each("quote", "quote 0", "quote 13", "quote Chen")) fails Mistake.bad_job
}

test "a route may be given the name of a firm" {
  expect parse(each("route ox", "r ox", "Route OX")) == :show(:route(:ox))
  expect parse(each("route swift", "R SWIFT")) == :show(:route(:swift))
  expect parse(each("route you", "r You")) == :show(:route(:you))
  expect parse(each("route mule", "r 7", "route o", "r ox's")) fails Mistake.bad_firm
  expect parse("route ox swift") fails Mistake.unknown
}

test "each command is read by its name or its short form" {
  expect parse(each("pass", "P")) == :pass
  expect parse(each("jobs", "j")) == :show(:jobs)
  expect parse(each("route", "r")) == :show(:route(:you))
  expect parse(each("map", "m")) == :show(:map)
  expect parse(each("score", "s", "SCORE", " S ")) == :show(:score)
  expect parse(each("help", "h", "?")) == :show(:help)
}

test "an offer needs the number of a job" {
  expect parse("offer 1") == :show(:offer(1)) and parse(" OFFER  12 ") == :show(:offer(12))
  expect parse(
    each("offer", "offer 0", "offer 13", "offer Chen", "offer $1")
  ) fails Mistake.bad_offer
}

test "the most that you'll pay is written like any bid" {
  expect parse(each("offer 3 90", "OFFER 3 $90", "offer\t3  $090 ")) == :offer(3, 90)
  expect parse("offer 12 0") == :offer(12, 0)
  expect parse("offer 1 9223372036854775807") == :offer(1, Int.max_value())
  expect parse(
    each("offer 2 -5", "offer 1 pass", "offer 1 2 3", "offer 13 5", "offer 1 $")
  ) fails Mistake.bad_offer
  expect parse(
    each("offer 1 1,000", "offer 1 bid 5", "offer 1 9223372036854775808")
  ) fails Mistake.bad_offer
}
