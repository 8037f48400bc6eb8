// Draws the map. Each cell of rock is a symbol, and then the age of the part that's remembered.
import colors { ColorSupport }
import extra/tui { Color, Frame, Run, Style }
import ./crater { Flame, Ground }
import ./game { Game }
import ./grid { Cell, Direction }
import ./landscape
import ./pencil { Mark }

const cell_width = 3
pub const width = grid.columns * cell_width

// How the fire is shown. The pencil's marks replace her old flames, and when she looks some turns
// ahead, the live ones too.
pub type Layer = flames | pencil | ahead(Size)

fn Layer.shows_marks(self, is_lit: Bool) -> Bool {
  match self {
    :flames => false
    :pencil => is_lit
    :ahead(_) => true
  }
}

// What's drawn in a cell of rock.
data Contents { ground: Ground, flame: Flame = :absent, mark: Mark? = none }

fn Contents.has_fire(self) -> Bool { @flame != :absent or @mark is not none }

// Ages are in small digits, so that they don't drown the symbols.
const small_digits = ["₀", "₁", "₂", "₃", "₄", "₅", "₆", "₇", "₈", "₉"]

// Every symbol that can show the slope does, since sulfur crosses dams and old flames too.
table slope_symbols(slope: Direction?) -> SlopeSymbols {
  some(:north) => SlopeSymbols { ground: "↑", dam: "⇑", old_flame: "△" }
  some(:east)  => SlopeSymbols { ground: "→", dam: "⇒", old_flame: "▷" }
  some(:south) => SlopeSymbols { ground: "↓", dam: "⇓", old_flame: "▽" }
  some(:west)  => SlopeSymbols { ground: "←", dam: "⇐", old_flame: "◁" }
  none         => SlopeSymbols { ground: "·", dam: "#", old_flame: "◇" }
}

data SlopeSymbols { ground: Str, dam: Str, old_flame: Str }

// A color that can be mixed. Each part is from 0 to 255.
data Paint { red: Int, green: Int, blue: Int }

fn Paint.new(red: Int, green: Int, blue: Int) -> Paint { Paint { red, green, blue } }

fn Paint.mix(self, other: Paint, percent: Int) -> Paint {
  Paint(
    @red + (other.red - @red) * percent / 100,
    @green + (other.green - @green) * percent / 100,
    @blue + (other.blue - @blue) * percent / 100,
  )
}

fn Paint.color(self) -> Color { :rgb(u8(@red), u8(@green), u8(@blue)) }

// The colors of a cell's background and of its symbol.
data ColorPair { back: Paint, ink: Paint }

fn ColorPair.style(self) -> Style { Style { background: @back.color(), color: @ink.color() } }

spec fn Paint.is_pale(self) -> Bool { 3 * @red + 6 * @green + @blue >= 1000 }

fn rock_colors(ground: Ground, flame: Flame, is_lit: Bool) -> ColorPair {
  // Day is dark on pale, and night is pale on dark, so an old flame can't pass for a live one.
  claim result.back.is_pale() == is_lit and result.ink.is_pale() == not is_lit

  // Only a flame is blue, and only one that gutters leans to violet.
  claim (result.back.blue >= result.back.green + 40) == (flame != :absent)
  claim if flame != :absent {
    (result.back.red > result.back.green) == (flame == :guttering)
  }

  // Only a dam is a full yellow.
  claim (result.back.green >= result.back.blue + 60) == (flame == :absent and ground.crust >= 2)

  flame_colors(flame, is_lit) else ground_colors(ground, is_lit)
}

fn ground_colors(ground: Ground, is_lit: Bool) -> ColorPair {
  // Higher ground is paler. The shades are spread over the heights that most rock has.
  (low, high) = (landscape.usual_low, landscape.usual_high)
  altitude = ((ground.height - low) * 100 / (high - low)).clamp(0, 100)
  (rock, sulfur, ink) = if is_lit {
    (
      Paint(112, 110, 108).mix(Paint(205, 202, 196), altitude),
      Paint(240, 210, 50),
      Paint(25, 25, 25),
    )
  } else {
    (Paint(8, 8, 12).mix(Paint(36, 36, 42), altitude), Paint(104, 88, 18), Paint(150, 150, 155))
  }

  yellowness = if ground.is_dam() { 100 } else if ground.crust > 0 { 28 } else { 0 }
  ColorPair {
    back: rock.mix(sulfur, yellowness),
    ink: if is_lit { ink } else { ink.mix(Paint(255, 240, 170), yellowness) },
  }
}

table flame_colors(flame: Flame, is_lit: Bool) -> ColorPair? {
  :absent    | _     => none
  :burning   | false => ColorPair { back: Paint(20, 70, 245), ink: Paint(190, 240, 255) }
  :guttering | false => ColorPair { back: Paint(70, 35, 165), ink: Paint(185, 165, 255) }
  :burning   | true  => ColorPair { back: Paint(135, 170, 225), ink: Paint(0, 30, 190) }
  :guttering | true  => ColorPair { back: Paint(175, 155, 215), ink: Paint(75, 20, 160) }
}

// A mark is red or brown, and on plain paper so that it stands out from any ground.
table mark_colors(mark: Mark, is_lit: Bool) -> ColorPair {
  :tracked | true  => ColorPair { back: Paint(250, 250, 250), ink: Paint(190, 0, 0) }
  :fresh   | true  => ColorPair { back: Paint(250, 250, 250), ink: Paint(110, 60, 20) }
  :tracked | false => ColorPair { back: Paint(60, 60, 60), ink: Paint(255, 95, 85) }
  :fresh   | false => ColorPair { back: Paint(60, 60, 60), ink: Paint(235, 175, 95) }
}

// A mark is never blue or violet as a flame is, and it shows the light as rock does.
claim every mark: Mark, is_lit: Bool {
  pair = mark_colors(mark, is_lit)
  pair.back.is_pale() == is_lit
    and pair.ink.is_pale() == not is_lit
    and pair.back.blue == pair.back.green
    and pair.ink.blue <= pair.ink.green
}

// What's on the map whatever the light, and its style.
fn landmark(game: Game, cell: Cell) -> (Str, Style)? {
  if cell == game.position {
    return ("@", badge(Paint(215, 30, 30), Paint(255, 255, 255)))
  }

  if game.stations.first_where(station => station.cell == cell) is some(station) {
    return (station.instrument.letter, badge(Paint(255, 150, 30), Paint(0, 0, 0)))
  }

  if cell == game.exit { return ("X", badge(Paint(70, 220, 90), Paint(0, 0, 0))) }
  none
}

fn badge(back: Paint, ink: Paint) -> Style {
  Style { background: back.color(), color: ink.color(), bold: true }
}

fn symbol(game: Game, cell: Cell, contents: Contents) -> Str {
  if contents.mark is some(mark) { return mark.symbol }

  (ground, flame) = (contents.ground, contents.flame)
  sloped = slope_symbols(ground.slope)
  if flame != :absent {
    if game.memory.is_lit(cell) { return sloped.old_flame }
    return if flame == :burning { "▲" } else { "▴" }
  }

  if ground.is_dam() { sloped.dam } else if game.has_vent(cell) { "Ω" } else { sloped.ground }
}

fn age_text(age: Int) -> Text {
  "{age}".char_list().map(digit => small_digits[Int(digit) - Int('0')]).join("")
}

// The styles of a cell's symbol and of its age.
fn styles(pair: ColorPair, is_lit: Bool, palette: ColorSupport) -> (Style, Style) {
  plain = pair.style()
  match palette {
    :true_color | :ansi256 => (plain, Style { ..plain, color: pair.back.mix(pair.ink, 55).color() })
    :ansi16 => (plain, plain)  // A fainter ink would come out the same as its background.
    :no_color | :plain => (Style { reverse: is_lit }, Style { reverse: is_lit })
  }
}

fn draw_rock(
  edit frame: Frame,
  x: Int,
  y: Int,
  game: Game,
  cell: Cell,
  contents: Contents,
  palette: ColorSupport,
) {
  (is_dam, is_lit) = (contents.ground.is_dam(), game.memory.is_lit(cell))
  pair = rock_colors(contents.ground, contents.flame, is_lit)
  symbol_pair = if contents.mark is some(mark) { mark_colors(mark, is_lit) } else { pair }
  symbol_style = styles(symbol_pair, is_lit, palette).0
  age_style = styles(pair, is_lit, palette).1
  if landmark(game, cell) is some((letter, style)) {
    // A landmark covers the symbol, so it's underlined where that was a danger.
    underline = contents.has_fire() or is_dam
    stands_out = (palette is :no_color | :plain) and not is_lit
    frame.put(x, y, letter, Style { ..style, underline, reverse: stands_out })
  } else {
    // So is a flame or a pencil mark that covers a dam.
    underline = contents.has_fire() and is_dam
    frame.put(x, y, symbol(game, cell, contents), Style { ..symbol_style, underline })
  }

  frame.put(x + 1, y, age_text(game.memory.age(cell)).pad_end(cell_width - 1), age_style)
}

fn draw_lake(edit frame: Frame, x: Int, y: Int, is_lit: Bool) {
  water = if is_lit { Paint(60, 190, 175) } else { Paint(8, 48, 48) }
  ripple = if is_lit { Paint(215, 235, 230) } else { Paint(85, 105, 105) }
  frame.put(x, y, "~ ~", ColorPair { back: water, ink: ripple }.style())
}

// `left` and `top` are where the map's corner goes.
pub fn draw(
  edit frame: Frame,
  left: Int,
  top: Int,
  game: Game,
  palette: ColorSupport,
  layer: Layer = :flames,
) {
  marks = game.pencil.ahead(game.memory, if layer is :ahead(turns) { turns } else { 0 }).marks
  for cell in 0..grid.cell_count {
    (x, y) = (left + grid.column(cell) * cell_width, top + grid.row(cell))
    if game.memory.sightings[cell].ground is some(ground) {
      contents = if layer.shows_marks(game.memory.is_lit(cell)) {
        Contents { ground, mark: marks[cell] }
      } else {
        Contents { ground, flame: game.memory.sightings[cell].flame }
      }

      draw_rock(edit frame, x, y, game, cell, contents, palette)
    } else if game.is_lake(cell) {
      draw_lake(edit frame, x, y, game.memory.is_lit(cell))
    }
  }
}

// One line that names the symbols, in their own colors. It names the pencil's key too, since the
// key help has no room for that beside a long crater number.
pub fn legend(layer: Layer = :flames) -> List<Run> {
  bare = Ground { height: landscape.usual_height, crust: 0, slope: :east }
  dam = Ground { ..bare, crust: crater.dam_layers }
  var entries: List<(Str, ColorPair, Str)> = [
    ("▲", rock_colors(bare, :burning, false), "flame"),
    ("▴", rock_colors(bare, :guttering, false), "guttering"),
  ]
  if layer == :flames {
    entries.push(("▷", rock_colors(bare, :burning, true), "old flame"))
  } else {
    entries.push((Mark.tracked.symbol, mark_colors(:tracked, true), "tracked"))
    entries.push((Mark.fresh.symbol, mark_colors(:fresh, true), "maybe"))
  }

  entries.extend([
    ("→", rock_colors(bare, :absent, true), "downhill"),
    ("⇒", rock_colors(dam, :absent, true), "dam"),
    ("Ω", rock_colors(bare, :absent, true), "vent"),
    ("₁₂", rock_colors(bare, :absent, true), "age"),
  ])

  gap = if layer == :flames { "  " } else { " " }
  symbols = entries.flat_map(((sample, pair, name)) => {
    runs: List<Run> = [Run { text: sample, style: pair.style() }, Run { text: " {name}{gap}" }]
    runs
  })

  symbols + [Run { text: "p", style: Style { bold: true } }, Run { text: " pencil" }]
}
