// Whole games, as the view plays them.
import ./game { Action }
import ./player { Player, after_typing }
import ./route

// The keys that play these actions. Each is followed by Enter, in case she flinches.
fn keys_for(actions: [Action]) -> Text {
  actions
    .map(action => match action {
      :walk(:north) => "w\r"
      :walk(:east) => "d\r"
      :walk(:south) => "s\r"
      :walk(:west) => "a\r"
      :wait => " \r"
    })
    .join("")
}

test "the best route wins" {
  best = route.challenge(1).route
  (_, screen) = after_typing(keys_for(best))
  expect screen.contains("You're out with every instrument") and screen.contains("0 injuries")
  expect screen.contains("✓ ✓ ✓ ✓ ✓   ♥♥♥")
    and screen.contains(", {140 - best.size} turns to spare")
}

test "the crater that she's given is the one whose route was checked" {
  seed = each(0, 99_999, -1, Int.min_value())
  var player = Player(seed)
  expect player.app.game == route.challenge(seed).game and player.press("\r").contains("#{seed}")
}
