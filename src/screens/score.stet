// Shows who seems to be ahead.
import unicode
import /src/game { Game }
import /src/standings { standings }
import /src/town { job_count }
import /src/words { dollars }

pub fn score(game: Game) -> Text {
  rows = standings(game)
  var lines: List<List<Text>> = [["Firm", "Jobs", "Miles", "Takings", "Profit"]]
  for row in rows {
    lines.push([
      row.firm.title,
      "{row.jobs}",
      "{row.miles}",
      dollars(row.takings),
      dollars(row.profit),
    ])
  }

  var text = "The score after {game.market.sales.size} of {job_count} jobs:\n"
  text += unicode.format_table(lines, [:left, :right, :right, :right, :right])
  if rows.any(row => row.firm != :you and row.miles > 0) {
    text += "The rivals' profits are guesses from the gossip, since their rates are secret.\n"
  }

  text
}
