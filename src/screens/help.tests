import server/scenarios
import /src/main { with_game }
import /src/testing/sessions { reply_in_town }

test "the help explains the rivals' routes, offers and the score" with scenarios {
  with_game(() => {
    shown = reply_in_town(1, "", "help")
    expect shown.contains("route ox") and shown.contains("route swift")
    expect shown.contains("\n  offer 3  ") and shown.contains("\n  offer 3 90  ")
    expect shown.contains("once, at any prompt") and shown.contains("Handing it over would add")
    expect shown.contains(
      "\n  score       show who's ahead, with a guess at the rivals' profits, as does s\n"
    )
  })
}
