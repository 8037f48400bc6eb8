// Waiting for dawn or dusk with t.
import extra/tui
import ./main { on_crater_0, one_at_a_time, screen_after }
import ./player { Player, after_typing }
import ./scenes { among_flames, in_a_flames_path, toward_new_dams }
import ./screens { her_place, line_of, symbols }
import ./sketches { at }

with main

// ---- How long it waits ----

// Checks how the advice line begins, and that the screen has each of these words.
fn expect_wait(frame: tui.Frame, advice: Str, words: [Str]) {
  screen = frame.text()
  expect line_of(screen, :advice).starts_with(advice)
  for word in words { expect screen.contains(word) }
}

test "t waits till dusk, and leaves the map as Space does" {
  waited = on_crater_0("t")
  expect_wait(waited, "You wait 16 turns.", ["Night 1 of 4", "dawn here in 16", "124 turns left"])
  expect waited.runs()[..21] == on_crater_0(" ".repeat(16)).runs()[..21]
  expect symbols(waited, 13).starts_with("→▲▷→→→→→")
  expect symbols(on_crater_0("tp"), 13).starts_with("→▲??????→")
  expect on_crater_0("T").runs() == waited.runs()
}

test "t waits for just what's left of the light where she stands" {
  expect_wait(on_crater_0("dddt"), "You wait 14 turns.", ["123 turns left", "creep in 1"])
  expect_wait(on_crater_0(" ".repeat(15) + "t"), "You wait 1 turn.", ["124 turns left"])
}

test "t waits till each dusk and dawn, just as Space does, and not through the fourth night" {
  var by_t = Player(0), by_space = Player(0)
  _ = by_t.press("\r")
  _ = by_space.press("\r")
  for turns in [16, 16, 20, 16, 20, 16, 20, 0, 0] {
    _ = by_t.press("tz")
    _ = by_space.press(" ".repeat(turns))
    expect by_t.app.game == by_space.app.game
  }

  expect by_t.app.game.turns_left() == 16
}

test "in the fourth night there's no time for t, but Space still waits" {
  keys = "tp".repeat(7)
  expect_wait(on_crater_0(keys), "You wait 20 turns.", ["Night 4 of 4", " 16 turns left"])
  expect_wait(on_crater_0(keys + "t"), "There's no time to wait for dawn.", [" 16 turns left"])
  expect on_crater_0(keys + "t ").text().contains(" 15 turns left")
}

test "t never runs out her time, even where dawn comes on the very last turn" {
  // Dawn reaches the middle of the west rim first, as the game ends.
  waits = each(123, 124, 139)
  (app, _) = after_typing(" ".repeat(waits) + "t")
  expect app.game.position == at(0, 9) and app.game.turns_left() == min(140 - waits, 16)
}

// ---- When it does nothing ----

test "thirty presses of t wait once, and another key makes it work again" {
  held = "t".repeat(30)
  expect_wait(on_crater_0(held), "You wait 16 turns.", ["124 turns left"])
  morning = ["Day 2 of 4", "dusk here in 20", "108 turns left"]
  expect_wait(on_crater_0(held + "pt"), "You wait 16 turns.", morning)
}

test "a held t waits once, and not at all if it closed a page or a question" {
  var player = Player(0)
  (keys, left) = each(("\rd", 124), ("\rd?", 139), ("\rd??", 139), ("\rd2", 139), ("\rdq", 139))
  _ = player.type_slowly("{keys}t")
  expect player.keep_holding(each("t", "T"), 500ms).contains("{left} turns left")
  expect player.app.mode == :playing
}

test "any other key makes t work again" {
  var player = Player(0)
  _ = player.type_slowly("\rtt")
  _ = player.press(each("z", "\r", "\t", "a", " ", "p", "2z", "?z", "qz"))
  expect player.press("t").contains("108 turns left")
}

test "t does nothing once the game is over, or in a small window" {
  var player = Player()
  (keys, size) = each((".".repeat(140), (80, 24)), ("d", (60, 20)))
  before = player.press("\r{keys}")
  player.session.resize(size)
  _ = player.press("t")
  player.session.resize((80, 24))
  expect player.press("") == before and player.press("t") == before
}

test "t only comes back from a look ahead, or takes back the question" {
  expect on_crater_0("2t").runs() == on_crater_0("").runs()
  taken_back = on_crater_0("2tdqt")
  expect taken_back.runs() == on_crater_0("d").runs()
  expect taken_back.text().contains("139 turns left")
  expect line_of(taken_back.text(), :bottom).contains("  t dawn/dusk  ")
}

// ---- At a stop, and in the heat ----

test "t ends a flinch, and heat at her side doesn't disturb it" {
  flinched = on_crater_0("dsssdd").text()
  expect flinched.contains("You flinch") and flinched.contains("135 turns left")
  waited = on_crater_0("dsssddt")
  expect_wait(waited, "You wait 11 turns.", ["124 turns left", "♥♥♥", "Cool air"])
  expect on_crater_0("dsssddt\r").runs() == waited.runs()
}

test "t ends the stop after a fall, and the same step is then a first press" {
  (more, turns, words, place) = each(
    ("", 110, "You stop after your fall.", (11, 3)),
    ("t", 104, "You wait 6 turns.", (11, 3)),
    ("ts", 103, "arrows walk", (11, 4)),
  )

  screen = screen_after(40, one_at_a_time(toward_new_dams + "sss" + more))
  expect screen.contains("{turns} turns left") and screen.contains("♥♥♡") and screen.contains(words)
  expect screen.contains("Press Enter") == more.is_empty() and her_place(screen) == place
}

test "the step after t is a first press" {
  expect_wait(on_crater_0("dssst"), "You wait 12 turns.", ["124 turns left", "HEAT on 1 side"])
  expect_wait(on_crater_0("dsssts"), "Blue fire burns you!", ["123 turns left", "♥♥♡"])
}

test "t stops at heat underfoot, and no t, Space or Enter after it burns her" {
  var player = in_a_flames_path()
  text = player.type_slowly("t" + each("", "t", "\r", "pt", " ", " t\r"))
  expect text.contains("HEAT UNDERFOOT") and text.contains("135 turns left")
  expect player.app.game.injuries == 0
}

test "t doesn't burn her before the warning is drawn" {
  var player = in_a_flames_path()
  _ = player.type_slowly("s   ")
  text = player.press("wt")
  expect text.contains("HEAT UNDERFOOT") and text.contains("135 turns left")
  expect player.app.game.injuries == 0
}

test "once it's drawn, t burns her as one Space would, and stops if the heat is still there" {
  var player = in_a_flames_path()
  expect player.type_slowly("s   w").contains("HEAT UNDERFOOT")
  text = player.type_slowly("t")
  expect text.contains("134 turns left") and player.app.game.injuries == 1
  expect line_of(text, :advice) == "You wait 1 turn. Blue fire burns you!"
}

// She has just stepped into the flame, which leaves in the coming turn.
fn as_a_flame_leaves() -> Player {
  var player = in_a_flames_path()
  text = player.type_slowly("s     w")
  expect text.contains("HEAT UNDERFOOT") and text.contains("133 turns left")
  player
}

test "if that flame then leaves, she waits on" {
  var player = as_a_flame_leaves()
  text = player.type_slowly("t")
  expect text.contains("122 turns left") and player.app.game.injuries == 2
  expect line_of(text, :advice) == "You wait 11 turns. Blue fire burns you!"
}

test "if that burn is her third, the game ends there" {
  var player = among_flames()
  expect player.type_slowly("dwas").contains("♥♥♡") and player.type_slowly("dw").contains("♥♡♡")
  text = player.type_slowly("t")
  expect text.contains("You're too hurt") and text.contains("132 turns left")
  expect line_of(text, :advice) == "You wait 1 turn. Blue fire burns you!"
  expect player.type_slowly("d t") == text
}

test "t can leave her with no safe move, and its news outlasts a flinch but not a blocked step" {
  (more, news, turns, hearts) = each(
    ("", "You wait 15 turns.", 107, "♥♥♥"),
    (" ", "You wait 15 turns.", 107, "♥♥♥"),
    (" s", "You can't go that way.", 107, "♥♥♥"),
    (" sw", "Blue fire burns you!", 106, "♥♥♡"),
  )

  screen = screen_after(115, one_at_a_time("wwwwdwwdddsssddddst" + more))
  expect line_of(screen, :advice) == news and screen.contains("You flinch") == (more == " ")
  expect screen.contains("{turns} turns left") and screen.contains(hearts)
  if turns == 107 { expect screen.contains("HEAT UNDERFOOT, and on 2 sides.") }
}

// ---- What it says ----

test "the advice line has the turns that passed before the heat stopped her" {
  var player = in_a_flames_path()
  (keys, line) = each(
    ("t", "You wait 5 turns."),
    ("tt", "You wait 5 turns."),
    ("t ", "You wait 5 turns."),
    ("tpt", "You wait 0 turns."),
    ("t \r", "Blue fire burns you!"),
    ("t \rt", "You wait 0 turns."),
  )

  expect line_of(player.type_slowly(keys), :advice) == line
}

test "what t says lasts until her next step or wait" {
  (keys, line) = each(
    ("t", "You wait 16 turns."),
    ("at", "You wait 16 turns."),
    (" ".repeat(124) + "at", "There's no time to wait for dawn."),
  )

  var player = Player(0)
  _ = player.press("\r{keys}")
  for more in ["", "t", "p", "\r", "2", "z", "?z", "qz"] {
    expect line_of(player.press(more), :advice) == line
  }

  (step, next) = each((" ", "The ground is"), ("d", "The ground is"), ("a", "You can't go"))
  expect line_of(player.type_slowly(step), :advice).starts_with(next)
}
