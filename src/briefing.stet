// The page that explains the game.
import extra/tui { Frame, Style }

const capitals = ascii_set_where(c => c is 'A'..='Z' | ' ')

const rules = """
  Fetch your five instruments (S T G M C) and get out at X before the fifth
  dawn. You are @. Each step or wait is one turn. Three injuries end the trip.

  BY DAY you see the ground, and only remember the flames (△ ▷ ▽ ◁ ◇).
  BY NIGHT you see the flames (▲), and only remember the ground.
  The small number in a cell says how many turns old that memory is.

  SULFUR pours from the vents (Ω) in spurts, and every second turn it creeps
  one cell along the arrows, seen or not. So an old flame has moved on by half
  its age, rounded up at "creep in 2" and down at "creep in 1" (see the top
  row), and more may be behind it. It pools in hollows (·) and by the lake.

  DAMS grow where it gutters (▴) and hardens, and turn later flows aside. You
  can climb a dam (⇑ ⇒ ⇓ ⇐ #) in the light. Step on one in the dark, and you
  fall. Watch where flames gutter at night: your memory won't show new dams.
  An underlined flame covers a dam, and an underlined letter a dam or a flame.

  HEAT always warns you one step before a flame. It tells you how many sides
  are hot, but not which. Work that out from the slopes, or go back.

  Arrows, WASD or HJKL walk. Space waits. ? shows this page, and q quits.
  """

pub fn draw(edit frame: Frame) {
  frame.put(2, 0, "BLUE FIRE,", Style { color: :rgb(90, 140, 255), bold: true })
  frame.put(13, 0, "GRAY GROUND", Style { color: :rgb(160, 160, 160), bold: true })
  for i, line in rules.lines() {
    frame.put(2, 2 + i, line, Style {})

    // The capitals that open a paragraph are its heading.
    heading = line[..line.skip(0, capitals)]
    if heading.size > 2 { frame.put(2, 2 + i, heading, Style { bold: true }) }
  }

  frame.put(2, frame.rows - 1, " Press any key to go to the crater. ", Style { reverse: true })
}
