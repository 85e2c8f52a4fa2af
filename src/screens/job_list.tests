import /src/screens { your_route }
import /src/town { job_count }
import ./job_quote { job_quote }
import /src/testing/games { Offset, bid_to_match, game_after }
import /src/testing/printed { charge_for_holdups, number_in, price_of, text_after }

type JobsSold = Int where 0 <= it < job_count

test "the job list gives each job's terms, and who won it or what it would cost" {
  game = game_after(1, [none, 0])
  expect job_list(game) == """
    Job  Family    Move      Rooms  Window       After  Standing
      1  Abbott    H6 to C5      5  09:30-12:00         Swift won at $127
      2  Baptiste  G2 to B4      4  11:30-13:30         You won at $0
      3  Chen      I5 to D4      4  13:00-15:15         would cost you $132
      4  Dunne     J5 to D3      4  13:00-14:45         would cost you $176
      5  Eriksen   F3 to I4      3  09:30-10:45         would cost you $66
      6  Fofana    C4 to H1      2  13:00-16:00         would cost you $132
      7  Garza     B5 to D1      3  12:30-13:45         would cost you $88
      8  Hale      J6 to B3      3  12:30-14:30         would cost you $148
      9  Ito       G3 to C4      4  10:00-14:45  job 6  no quote yet
     10  Jarvis    C3 to F5      6  12:30-15:30         would cost you $44
     11  Kowal     E4 to I3      4  12:00-14:15         would cost you $110
     12  Levy      F4 to H6      2  09:30-12:15  job 1  would cost you $66
    Those costs change as jobs are won. Type quote and a number to see a route.

    """
}

test "each cost on the job list is the one that its quote gives a route for" (
  seed: u64,
  offsets: [Offset; job_count],
  sold: JobsSold,
) {
  var game = Game.new(seed)
  for offset in offsets[..sold] { _ = game.bid(max(bid_to_match(game) + offset, 0)) }
  listed = job_list(game).lines()
  for job in game.market.unsold() {
    shown = job_quote(game, job.number).cut_text("Suppose").0
    if shown.contains("There's no quote") {
      expect listed[job.number].ends_with("no quote yet")
      expect game.market.unsold().any(tenant => tenant.from == job.to)
      continue
    }

    cost = number_in(text_after(shown, "Your extra cost is "))
    expect number_in(text_after(listed[job.number], "would cost you ")) == cost
    holdups = charge_for_holdups(shown)
    expect price_of(shown, game) - price_of(your_route(game), game) + holdups == cost
    expect shown.lines().filter(line => line.starts_with("*")).map(line => line.words().list()[2])
      == [address(job.from), address(job.to)]
  }
}
