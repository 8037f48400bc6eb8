// The pencil's marks on the screen, and the keys that show them.
import ./grid
import ./main { on_crater_0 }
import ./player { Player, after_typing }
import ./scenes { toward_dams }
import ./screens { ages, is_underlined, line_of, symbols }

with main

// ---- Showing the marks ----

test "p shows the marks in lit cells in place of old flames, and changes nothing else" {
  (first, penciled) = (on_crater_0(""), on_crater_0("p"))
  expect symbols(first, 13).starts_with("→▷▷→→→→↑")
  expect symbols(penciled, 13).starts_with("→???!!!↑")
  expect ages(penciled) == ages(first) and penciled.text().contains("140 turns left")
  expect symbols(penciled, 11).starts_with("→→→→→→→·⇑⇑")
  expect symbols(first, 11, from: 8).starts_with("△")
  expect symbols(penciled, 12, from: 8).starts_with("!") and is_underlined(penciled, 12, 8)
  expect symbols(penciled, 9, from: 19).starts_with("▲▲▲Ω")
  expect on_crater_0("pP").runs() == first.runs()
  expect on_crater_0("pr").runs() == penciled.runs()
}

test "a flame that her map's slopes didn't lead to has no mark" {
  frame = on_crater_0("p")
  expect symbols(frame, 7, from: 13).starts_with("↓")
  expect symbols(frame, 12, from: 13).starts_with("·")
}

test "the marks creep and are rubbed out, whether they're shown or not" {
  expect symbols(on_crater_0("p    "), 13).starts_with("→?????!!→")
  above_vent = on_crater_0("dsssp")
  expect symbols(above_vent, 13).starts_with("→Ω????!!→")
  expect on_crater_0("pdsss").runs() == above_vent.runs()
}

test "the pencil is off at first, and stays as it's set through r and n" {
  (keys, is_on) = each(("", false), ("p", true), ("pP", false))
  restart = each("r", "n")
  if restart == "n" { Random.below.answer_next(7) }
  (app, text) = after_typing(keys + restart)
  expect app.restarts == 1 and text.contains("The pencil is a guess.") == is_on
}

test "p takes no turn, and works once the game is over" {
  keys = each("", "d", ".".repeat(140))
  (before, after) = (after_typing(keys), after_typing("{keys}p"))
  expect after.0.game == before.0.game and after.1.contains("! tracked")
  expect before.1.contains("p pencil") and after.1.contains("p pencil")
}

test "p only closes the briefing or the question, and does nothing in a small window" {
  expect not after_typing(each("?p", "??p", "dqp")).0.shows_pencil

  var player = Player()
  _ = player.press("\r")
  player.session.resize((60, 20))
  _ = player.press("p")
  expect not player.app.shows_pencil
}

test "a mark never stops her" {
  var player = Player(0)
  _ = player.type_slowly("\rpdsssd")
  below = player.app.game.position + grid.columns
  expect player.app.game.pencil.marks[below] is not none
  _ = player.type_slowly("s")
  expect player.app.game.position == below
}

// ---- Looking ahead ----

test "a digit shows the marks that many turns from now, and another key comes back" {
  one = on_crater_0("1")
  expect line_of(one.text(), :bottom).starts_with("Looking 1 turn ahead.")
  expect symbols(one, 13).starts_with("→???!!!↑") and symbols(one, 9, from: 19).starts_with("!!!Ω")

  two = on_crater_0("12")
  expect line_of(two.text(), :bottom).starts_with("Looking 2 turns ahead.")
  expect symbols(two, 13).starts_with("→????!!!→")
  expect symbols(two, 9, from: 18).starts_with("!!!←?")
  expect symbols(on_crater_0("129"), 13).starts_with("→???????→")
  expect on_crater_0("129d").runs() == on_crater_0("").runs()
}

test "at dusk the pencil leaves dark cells alone, and a look ahead marks them too" {
  keys = toward_dams + "ddddddp"
  present = on_crater_0(keys)
  expect symbols(present, 13).starts_with("→▲▲→→▲→▴?→")
  expect symbols(on_crater_0(keys + "2"), 13).starts_with("→?!!→!!→!?")
  expect on_crater_0(keys + "2p").runs() == present.runs()
}

test "a look ahead keeps the present heat and time" {
  screen = on_crater_0("dsssd3").text()
  expect screen.contains("HEAT on 1 side") and screen.contains("135 turns left")
}

test "any key but a digit or q only comes back from looking ahead" {
  (present, screen) = after_typing(each("", "pd", ".".repeat(140)))
  for key in "0dw.?prny \r\t".char_list().map(c => "{c}") + ["\x1b[C"] {
    var player = Player.resuming(present)
    expect line_of(player.press("35"), :bottom).starts_with("Looking 5 turns ahead.")
    expect player.press(key) == screen and player.app.game == present.game
  }
}

test "a digit only closes the briefing or the question" {
  expect after_typing(each("?2", "??2", "dq2", "d2qz")).0.mode == :playing
}

test "while the window is too small, no key starts, changes or ends a look ahead" {
  var player = Player()
  before = player.press(each("\r", "\r2"))
  player.session.resize((60, 20))
  _ = player.press(each("3", "d"))
  player.session.resize((80, 24))
  expect player.press("") == before
}
