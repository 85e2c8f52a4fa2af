import ./samples { day_of, move }
import ./town { Town }

test "the diary tells the firms' day in order, with empty miles, waits and fines" {
  town = Town {
    jobs: [
      move(1, "E4", "A1", rooms: 2, ready: 600),
      move(2, "E3", "E4", due: 600),
      move(3, "C4", "C2"),
    ],
  }

  expect diary(day_of(town, "+2 -2", "+3 +1 -1 -3")) == """
    08:08-08:12  You load Baptiste at E3 after 2 empty miles.
    08:08-08:12  Ox loads Chen at C4 after 2 empty miles.
    08:16-10:08  You wait outside E4 until it's emptied.
    10:00-10:08  Ox loads Abbott at E4, making 3 rooms aboard.
    10:08-10:12  You move Baptiste into E4, 12 min LATE: a $24 fine.
    10:16        You get back to the yard after 1 empty mile.
    10:36-10:44  Ox moves Abbott into A1.
    10:56-11:00  Ox moves Chen into C2.
    11:00        Ox gets back to the yard.

    """
}

test "firms with the same profit share the day" {
  var game = Game.new(1)
  while not game.is_over() { _ = game.bid(0) }
  expect verdict(game) == "Ox and Swift share the day, with $0 each."
}

// Returns the three figures on the line that has this title.
fn figures(text: Str, title: Str) -> List<Int> {
  line = text.lines().first_where(each => each.starts_with(title)) else panic("no {title}")
  line.replace("$", "").replace(",", "").words().filter_map(word => word.to_int())
}

test "the printed books add up" (seed: u32, markups: [i8; 12]) {
  var game = Game.new(seed)
  for markup in markups { _ = game.bid(max(game.next_quote(:you).cost() + markup, 0)) }
  text = books(game)
  expect figures(text, "Jobs").sum() == 12 and figures(text, "Holdups").sum() == 0
  for firm in 0..3 {
    expect figures(text, "Driving")[firm]
      == -figures(text, "Miles")[firm] * figures(text, "Rate")[firm]
    expect figures(text, "Profit")[firm]
      == ["Fees", "Driving", "Late fines", "Holdups"].sum(title => figures(text, title)[firm])
  }
}
