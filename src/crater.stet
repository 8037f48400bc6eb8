// The crater as it really is, and how its sulfur moves. This module knows nothing of the light or
// the researcher, so neither can change the flow.
import ./grid { Cell, Direction, cell_count }

// Sulfur moves and cools once in this many turns, which is one *creep*.
pub const turns_per_creep = 2

// How much one hardened blob raises the ground.
pub const layer_height = 3

// Crust of this many layers is a dam.
pub const dam_layers = 2

// A flame gutters when any of its sulfur has fewer than this many moves left.
const guttering_warmth = 2

// Sulfur and the researcher both keep to the rock.
pub type Terrain = rock(height: u16) | lake | outside

// A blob of molten, burning sulfur. It hardens at the creep after its warmth reaches 0.
pub data Blob { cell: Cell, warmth: u8 }

// A vent pours one blob at each of `pours` creeps in a row, and then rests for `rests` creeps.
pub data Vent { cell: Cell, warmth: u8, pours: Spell, rests: u8, head_start: u8 }
pub type Spell = u8 where it >= 1

// What daylight shows of a cell of rock. `slope` is none in a hollow.
pub data Ground { height: Int, crust: Size, slope: Direction? }

// What darkness shows of a cell.
pub type Flame = absent | guttering | burning

pub type Crater {
  pub readonly terrain: [Terrain; cell_count],
  pub readonly vents: List<Vent>,
  pub readonly crust: [Size; cell_count] = [0; cell_count],
  pub readonly blobs: List<Blob> = [],
  pub readonly time: Size = 0,
}

pub fn Ground.is_dam(self) -> Bool { @crust >= dam_layers }

// This is 1 if the turn that begins at this time moves the sulfur, and else 2.
pub fn turns_to_creep(time: Size) -> Int { turns_per_creep - time % turns_per_creep }

fn Vent.is_pouring(self, creep: Size) -> Bool {
  (creep + @head_start) % (Int(@pours) + @rests) < @pours
}

pub fn Crater.new(terrain: [Terrain; cell_count], take vents: List<Vent>) -> Crater {
  Crater { terrain, vents }
}

// The height of the rock and its crust, or none if the cell isn't rock.
pub fn Crater.height(self, cell: Cell) -> Int? {
  :rock(height) = @terrain[cell] else return none
  height + @crust[cell] * layer_height
}

// The cell that's one step away, if that's rock.
pub fn Crater.rock_beside(self, cell: Cell, direction: Direction) -> Cell? {
  next = try grid.neighbor(cell, direction)
  if @terrain[next] is :rock(_) { next } else { none }
}

// The way to the lowest neighbor, if one is lower. A tie goes to the first of north, east, south
// and west.
pub fn Crater.slope(self, cell: Cell) -> Direction? {
  claim if result is some(way) {
    every earlier: Direction {
      if rank(earlier) < rank(way)
          and grid.neighbor(cell, earlier) is some(passed)
          and grid.neighbor(cell, way) is some(chosen)
          and @terrain[passed] is :rock(_) {
        @is_below(chosen, passed)
      }
    }
  }

  var lowest = try @height(cell), way: Direction? = none
  for direction in Direction.all {
    if grid.neighbor(cell, direction) is some(next) and @height(next) is some(height) {
      if height < lowest { (lowest, way) = (height, direction) }
    }
  }

  way
}

spec fn rank(direction: Direction) -> Int {
  match direction {
    :north => 1
    :east => 2
    :south => 3
    :west => 4
  }
}

spec fn Crater.is_below(self, a: Cell, b: Cell) -> Bool {
  @terrain[a] is :rock(under_a)
    and @terrain[b] is :rock(under_b)
    and under_a + 3 * @crust[a] < under_b + 3 * @crust[b]
}

// Where sulfur in this cell goes at the next creep.
pub fn Crater.downhill(self, cell: Cell) -> Cell {
  // Sulfur never jumps, climbs, drifts on the level or leaves the rock.
  claim result == cell or (grid.distance(cell, result) == 1 and @is_below(result, cell))

  // It passes up no lower neighbor.
  claim every other: Cell {
    if grid.distance(cell, other) == 1 { not @is_below(other, result) }
  }

  direction = @slope(cell) else return cell
  grid.neighbor(cell, direction) else panic("a slope leads to a neighbor")
}

pub fn Crater.ground(self, cell: Cell) -> Ground? {
  claim (result is not none) == (@terrain[cell] is :rock(_))
  claim if result is some(seen) { seen.crust == @crust[cell] and seen.height == @height(cell) }

  // The arrow that she sees points just where the sulfur goes.
  claim if result is some(seen) {
    if seen.slope is some(way) {
      grid.is_step(cell, way, @downhill(cell))
    } else {
      @downhill(cell) == cell
    }
  }

  Ground { height: try @height(cell), crust: @crust[cell], slope: @slope(cell) }
}

pub fn Crater.is_dam(self, cell: Cell) -> Bool { @ground(cell) is some(ground) and ground.is_dam() }

pub fn Crater.is_aflame(self, cell: Cell) -> Bool { @blobs.any(blob => blob.cell == cell) }

pub fn Crater.flame(self, cell: Cell) -> Flame {
  claim (result != :absent) == any blob in @blobs { blob.cell == cell }
  claim (result == :guttering) == any blob in @blobs { blob.cell == cell and blob.warmth < 2 }

  if not @is_aflame(cell) { return :absent }
  is_cooling = @blobs.any(blob => blob.cell == cell and blob.warmth < guttering_warmth)
  if is_cooling { :guttering } else { :burning }
}

// The crater one turn later. All the blobs move at once, by the slopes from before the creep.
pub fn Crater.after_turn(self) -> Crater {
  spec is_creep = (@time + 1) % 2 == 0
  claim result.time == @time + 1 and result.terrain == @terrain and result.vents == @vents
  claim if not is_creep { result.blobs == @blobs and result.crust == @crust }

  // Each warm blob moves and cools by one step, and each cold one hardens where it lies.
  claim if is_creep {
    moved = @blobs.filter(blob => blob.warmth > 0)
    result.blobs.size >= moved.size and every i in 0..moved.size {
      result.blobs[i].cell == @downhill(moved[i].cell)
        and result.blobs[i].warmth == moved[i].warmth - 1
    }
  }

  claim if is_creep {
    every cell in 0..cell_count {
      result.crust[cell]
        == @crust[cell] + @blobs.count(blob => blob.cell == cell and blob.warmth == 0)
    }
  }

  // No sulfur is lost, and none appears but at a vent.
  claim if is_creep {
    result.blobs.size + result.crust.sum()
      == @blobs.size
        + @crust.sum()
        + @vents.count(vent => vent.is_pouring(result.time / turns_per_creep))
  }

  claim every i in @blobs.count(blob => blob.warmth > 0 or not is_creep)..result.blobs.size {
    @vents.any(vent => vent.cell == result.blobs[i].cell and vent.warmth == result.blobs[i].warmth)
  }

  time = @time + 1
  if time % turns_per_creep != 0 { return Crater { ..copy self, time } }

  var crust = @crust, blobs = List<Blob>()
  for blob in @blobs {
    if blob.warmth == 0 {
      crust[blob.cell] += 1
    } else {
      blobs.push(Blob { cell: @downhill(blob.cell), warmth: blob.warmth - 1 })
    }
  }

  Crater { ..copy self, crust, blobs: blobs + @poured(time / turns_per_creep), time }
}

// The blobs that the vents add at this creep.
fn Crater.poured(self, creep: Size) -> List<Blob> {
  pouring = @vents.filter(vent => vent.is_pouring(creep))
  pouring.map(vent => Blob { cell: vent.cell, warmth: vent.warmth })
}
