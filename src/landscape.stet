// Makes up a crater: an uneven bowl with a lake near its bottom, vents on its slopes, and
// instruments spread around it. Whether it can be crossed is for route.stet to say.
import random { Rng }
import ./crater { Crater, Terrain, Vent }
import ./game { Expedition, Instrument, Station }
import ./grid { Cell, cell_count }

// The bowl's floor is this high under the lake, and rises by this much over a distance of 1.
const floor_height = 300
const rise = 55

// Half of all rock is below about `usual_height`, and 19 cells in 20 are between the other two,
// from just under the lake's shore up to the rim. The map's shades follow these.
pub const usual_low = floor_height + 5
pub const usual_height = floor_height + 40
pub const usual_high = floor_height + rise + 10

const hill_count = 18
const middle_row = grid.rows / 2
const start: Cell = middle_row * grid.columns
const exit: Cell = start + grid.columns - 1

// Up to `count` things, at least `gap` steps apart, in a ring. See `toward_rim`.
data Pattern { count: Int, gap: Int, inner: F64, outer: F64 }

// The instruments are mostly below the vents, so she can't just walk around the rim.
const vent_pattern = Pattern { count: 11, gap: 5, inner: 0.7, outer: 1.0 }
const station_pattern = Pattern { count: Instrument.all.size, gap: 9, inner: 0.3, outer: 0.8 }

// A position on the map, from -1 to 1 each way.
data Point { x: F64, y: F64 }

// A hill whose height is negative is a basin.
data Hill { top: Point, width: F64, height: F64 }

fn point(cell: Cell) -> Point {
  Point {
    x: F64(2 * grid.column(cell) + 1) / F64(grid.columns) - 1.0,
    y: F64(2 * grid.row(cell) + 1) / F64(grid.rows) - 1.0,
  }
}

fn Point.distance(self, other: Point) -> F64 {
  ((@x - other.x).powi(2) + (@y - other.y).powi(2)).sqrt()
}

// This is 0 in the middle and 1 at the rim, which is between an oval and a rectangle.
fn Point.toward_rim(self) -> F64 { (@x.abs().powi(3) + @y.abs().powi(3)).pow(1.0 / 3.0) }

fn Hill.height_at(self, place: Point) -> F64 {
  @height * (-(place.distance(@top) / @width).powi(2)).exp()
}

// A number between `-reach` and `reach`.
fn spread(edit rng: Rng, reach: F64) -> F64 { (2.0 * rng.float() - 1.0) * reach }

fn shape_terrain(edit rng: Rng) -> [Terrain; cell_count] {
  lake = Point { x: spread(edit rng, 0.3), y: spread(edit rng, 0.25) }
  hills = List.filled_by(hill_count, _ => Hill {
    top: Point { x: spread(edit rng, 1.0), y: spread(edit rng, 1.0) },
    width: 0.22 + spread(edit rng, 0.08),
    height: spread(edit rng, 14.0),
  })

  var terrain: [Terrain; cell_count] = [:outside; cell_count]
  for cell in 0..cell_count {
    place = point(cell)
    if place.toward_rim() > 1.0 { continue }

    relief = hills.sum(hill => hill.height_at(place)) + spread(edit rng, 1.5)
    from_lake = place.distance(lake)

    // The floor is higher than all the basins together can take away.
    bowl = F64(floor_height) + F64(rise) * from_lake
    height = (bowl + relief).to_int(0, 1000) else panic("hills are low")
    terrain[cell] = if from_lake + relief / 150.0 < 0.2 { :lake } else { :rock(u16(height)) }
  }

  terrain
}

// Picks cells of rock at random, as many as fit the pattern. Each is at least three steps from
// every cell in `taken`.
fn scatter(
  edit rng: Rng,
  terrain: [Terrain; cell_count],
  pattern: Pattern,
  taken: [Cell],
) -> List<Cell> {
  var candidates = List<Cell>(), chosen = List<Cell>()
  for cell in 0..cell_count {
    is_in_ring = pattern.inner < point(cell).toward_rim() <= pattern.outer
    is_clear = taken.all(other => grid.distance(cell, other) >= 3)
    if terrain[cell] is :rock(_) and is_in_ring and is_clear { candidates.push(cell) }
  }

  rng.shuffle(edit candidates)
  for cell in candidates {
    if chosen.size < pattern.count
        and chosen.all(other => grid.distance(cell, other) >= pattern.gap) {
      chosen.push(cell)
    }
  }

  chosen
}

fn make_vent(edit rng: Rng, cell: Cell) -> Vent {
  Vent {
    cell,
    warmth: u8(rng.between(8, 15)),
    pours: u8(rng.between(3, 6)),
    rests: u8(rng.between(5, 9)),
    head_start: u8(rng.below(16)),
  }
}

// Returns none if there wasn't room for every instrument.
pub fn propose(edit rng: Rng) -> Expedition? {
  terrain = shape_terrain(edit rng)
  vent_cells = scatter(edit rng, terrain, vent_pattern, [start, exit])
  sites = scatter(edit rng, terrain, station_pattern, vent_cells + [start, exit])
  if sites.size < Instrument.all.size { return none }

  vents = vent_cells.map(cell => make_vent(edit rng, cell))
  stations =
    List.filled_by(sites.size, i => Station { instrument: Instrument.all[i], cell: sites[i] })
  Expedition { crater: Crater.new(terrain, vents), start, exit, stations }
}

test "the vents, the instruments, the start and the exit are on separate cells of rock" (
  seed: u32,
) {
  var rng = random.new(seed)
  expedition = propose(edit rng) else return
  made = expedition.crater
  landmarks = made.vents.map(vent => vent.cell)
    + expedition.stations.map(station => station.cell)
    + [expedition.start, expedition.exit]
  expect landmarks.all(cell => made.height(cell) is not none)
  expect Set.of(landmarks).size == landmarks.size
  expect made.vents.size >= 8 and expedition.stations.size == 5
}
