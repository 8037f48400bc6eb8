// Whole games, as the view plays them.
import ./game { Action }
import ./player { Player, after_typing }
import ./route
import ./screens { her_place, line_of, symbols }

// The keys that play these actions. Each is followed by Enter, in case she flinches.
fn keys_for(actions: [Action]) -> Text {
  actions
    .map(action => match action {
      :walk(:north) => "w\r"
      :walk(:east) => "d\r"
      :walk(:south) => "s\r"
      :walk(:west) => "a\r"
      :wait => " \r"
    })
    .join("")
}

test "the best route wins" {
  best = route.challenge(1).route
  (_, screen) = after_typing(keys_for(best))
  expect screen.contains("You're out with every instrument") and screen.contains("0 injuries")
  expect screen.contains("✓ ✓ ✓ ✓ ✓   ♥♥♥")
    and screen.contains(", {140 - best.size} turns to spare")
}

test "the crater that she's given is the one whose route was checked" {
  seed = each(0, 99_999, -1, Int.min_value())
  var player = Player(seed)
  expect player.app.game == route.challenge(seed).game and player.press("\r").contains("#{seed}")
}

test "the opening in README.md runs as shown" {
  var player = Player(0)
  for (keys, place, words, turns) in [
    ("\r", (0, 9), "Cool air. No step can burn you.", 140),
    ("dsss", (1, 12), "Cool air. No step can burn you.", 136),
    ("d", (2, 12), "HEAT on 1 side.", 135),
    ("d", (2, 12), "You flinch from the heat.", 135),
    ("\r", (3, 12), "The flames are a memory.", 134),
    ("ww", (3, 10), "You pack the thermocouple.", 132),
    ("t", (3, 10), "You wait 9 turns.", 123),
    ("q", (3, 10), "Give up this game?", 123),
  ] {
    screen = player.type_slowly(keys)
    expect her_place(screen) == place and screen.contains(words)
    expect screen.contains("{turns} turns left")
    if keys == "dsss" {
      expect symbols(player.render(), 13, from: 1).starts_with("▷")
    }
  }

  top = line_of(player.press(""), :top)
  expect top.starts_with("Night 1 of 4") and top.ends_with("S ✓ G M C   ♥♥♥")
  _ = player.press("y")
  expect player.session.has_quit()
}
