// The pages that explain the game.
import extra/tui { Frame, Style }

const capitals = ascii_set_where(c => c is 'A'..='Z' | ' ')

pub type Page = rules | pencil

const rules = """
  Fetch your five instruments (S T G M C) and get out at X. Time runs out when
  the fifth dawn reaches the west rim, before the exit sees it. You are @.
  Each step or wait is one turn. Three injuries end the trip.
  Arrows, WASD or HJKL walk. Space waits. ? shows this page, and q quits.
  t waits till dawn or dusk here, or heat underfoot, but not twice in a row.

  BY DAY you see the ground, and only remember the flames (△ ▷ ▽ ◁ ◇).
  BY NIGHT you see the flames (▲), and only remember the ground.
  The small number in a cell says how many turns old that memory is.

  SULFUR pours from the vents (Ω) in spurts, and every second turn it creeps
  one cell along the arrows, seen or not. So an old flame has moved on by half
  its age, rounded up at "creep in 2" and down at "creep in 1" (see the top
  row), and more may be behind it. It pools in hollows (·) and by the lake.
  DAMS grow where it gutters (▴) and hardens, and turn later flows aside. You
  can climb a dam (⇑ ⇒ ⇓ ⇐ #) in the light. Step on one in the dark, and you
  fall. Watch where flames gutter at night: your memory won't show new dams.
  An underlined flame covers a dam, and an underlined letter a dam or a flame.

  HEAT always warns you one step before a flame. It tells you how many sides
  are hot, but not which. Work that out from the slopes, or go back.
  """

const pencil_rules = """
  THE PENCIL tracks the flames for you, shown or not. p turns it on and off.
  While it's on, a lit cell shows its mark, or else its ground, and no old
  flame. Ages don't change. ! is a flame that you saw and have tracked since,
  and ? is where fresh sulfur may be. An underlined mark covers a dam, and an
  underlined letter in the light covers a dam or a mark.

  MARKS creep when the sulfur does, one cell along the arrows on your map,
  even under a vent or a letter. Then every vent gets a ?. Where marks meet,
  ! wins, and none ever hardens. A dark cell gets ! if you see a flame there,
  and else loses its mark. Cool air rubs out the four marks beside you if no
  side is hot, and your own unless there's heat underfoot.

  GUESSES can be wrong. A mark may have no flame, and it never stops you. A
  flame that unseen crust has turned aside may have no mark. Trust the heat.

  LOOK AHEAD with a digit from 1 to 9, whether the pencil is on or off. Every
  cell, even a dark one, then shows the marks as they'd be after that many
  turns of creeping on your map. The light, the ages and the heat stay as they
  are now. Another digit counts from now again, q quits as ever, and any other
  key only comes back. Neither p nor a digit takes a turn.
  """

pub fn draw(edit frame: Frame, page: Page) {
  frame.put(2, 0, "BLUE FIRE,", Style { color: :rgb(90, 140, 255), bold: true })
  frame.put(13, 0, "GRAY GROUND", Style { color: :rgb(160, 160, 160), bold: true })
  text = if page == :rules { rules } else { pencil_rules }
  for i, line in text.lines() {
    frame.put(2, 2 + i, line, Style {})

    // The capitals that open a paragraph are its heading.
    heading = line[..line.skip(0, capitals)]
    if heading.size > 2 { frame.put(2, 2 + i, heading, Style { bold: true }) }
  }

  frame.put(2, frame.rows - 1, " Press any key to go to the crater. ", Style { reverse: true })
  if page == :rules {
    frame.put(39, frame.rows - 1, "Or press ? to read about the pencil.", Style { bold: true })
  }
}
