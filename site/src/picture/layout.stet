// Where each fruit hangs. Every number has a column of its own, so the picture reads in order from
// left to right, and a rotation only moves fruit up and down.
import ../rules/rotation { levels }
import ../rules/tree { Tree, forks_above, is_ascending, reading }

pub data Point { x: F64, y: F64 }

// `load` is how many fruit hang from the branch that leads here.
pub data Spot { key number: Int, level: Int, parent: Int?, load: Int }

// One spot for each fruit, from left to right.
pub fn spots(branch: Tree, level: Int = 1, parent: Int? = none) -> List<Spot> {
  claim result.map(spot => spot.number) == reading(branch)
  claim result.map(spot => spot.level) == levels(branch, level)
  claim if is_ascending(reading(branch)) {
    every spot in result {
      is_true_to(spot, forks_above(branch, spot.number), level, parent)
    }
  }

  :fork(left, number, right) = branch else return []
  before = spots(left, level + 1, number)
  after = spots(right, level + 1, number)
  before + [Spot { number, level, parent, load: before.size + 1 + after.size }] + after
}

// A spot's parent is the last of the forks above it, and it's one level lower for each of them.
pub spec fn is_true_to(spot: Spot, above: [Int], top_level: Int, top_parent: Int?) -> Bool {
  spot.level == top_level + above.size
    and spot.parent == if above.is_empty() { top_parent } else { above.last() }
}

// How many fruit hang lower than the floor's level, where a picture has no room for them.
pub fn count_below(tree: Tree, floor: Int) -> Int {
  claim result == levels(tree, 1).count(level => level > floor)

  spots(tree).count(spot => spot.level > floor)
}

// The pixels that a number on the ground needs, with its space, in the larger type and the smaller.
// `margin` keeps the outermost numbers inside the picture.
pub table Digits | large_width: F64 | small_width: F64 | margin: F64 {
  two            | 22.0             | 18.0             | 0.0
  three          | 32.0             | 26.0             | 7.0
}

pub fn digits_for(numbers: [Int]) -> Digits {
  if numbers.any(number => number > 99) { :three } else { :two }
}

// The columns and levels of a picture, in pixels. `top` is the middle of the top fruit, and a fruit
// at the level `floor` rests on `ground`.
pub data Grid { width: F64, top: F64, ground: F64, floor: Int, columns: Int, digits: Digits = :two }

pub fn Grid.column_width(self) -> F64 {
  min((@width - 2.0 * @digits.margin) / F64(@columns + 2), (@ground - @top) / F64(@floor) * 1.15)
}

// Two fruit on one level always have a column between them, so this is small enough to keep them
// apart.
pub fn Grid.radius(self) -> F64 {
  min(@column_width() * 0.96, min((@ground - @top) / F64(@floor) * 0.34, 28.0))
}

pub fn Grid.x(self, column: Int) -> F64 {
  @width / 2.0 + (F64(column) - F64(@columns - 1) / 2.0) * @column_width()
}

pub fn Grid.y(self, level: Int) -> F64 {
  @top + (@ground - @radius() - @top) * F64(level - 1) / F64(@floor - 1)
}

// No fruit hangs in this many pixels at the top of a stage, so the end card is laid over them.
pub const headroom = 56.0

const least_ground_height = 44.0
const row_height = 15.0

// The grid for a stage of this size, with room on the ground for its numbers.
pub fn stage_grid(width: F64, height: F64, floor: Int, columns: Int, digits: Digits) -> Grid {
  // This has to keep the top fruit out of the headroom, with its leaf, which reaches a radius and a
  // half above its middle. The fruit grows with the height, but less quickly than this does.
  top = 44.0 + height * 0.13
  grid = Grid { width, top, ground: height - least_ground_height, floor, columns, digits }

  // The ground has room for two rows, and rises for each one more.
  Grid { ..grid, ground: grid.ground - F64(max(grid.number_rows() - 2, 0)) * row_height }
}

// The numbers on the ground take turns among this many rows. With more than one, their type is
// smaller.
pub fn Grid.number_rows(self) -> Int {
  if @column_width() >= @digits.large_width { return 1 }
  max(2, (@digits.small_width / @column_width()).ceil().to_int() else panic("a column has a width"))
}

// The baseline of a column's number on the ground.
pub fn Grid.number_y(self, column: Int) -> F64 {
  rows = @number_rows()
  if rows == 1 { @ground + 28.0 } else { @ground + 19.0 + F64(column % rows) * row_height }
}

// A fruit as it's drawn.
pub data Bead { spot: Spot, at: Point }

// The beads have the tree's numbers from left to right, each with its true level and parent.
pub spec fn is_picture_of(beads: [Bead], tree: Tree) -> Bool {
  beads.map(bead => bead.spot.number) == reading(tree) and every bead in beads {
    is_true_to(bead.spot, forks_above(tree, bead.spot.number), 1, none)
  }
}

pub fn Grid.beads(self, tree: Tree) -> List<Bead> {
  claim if is_ascending(reading(tree)) { is_picture_of(result, tree) }
  claim every column, bead in result {
    identical(bead.at, Point { x: @x(column), y: @y(bead.spot.level) })
  }

  var beads = List<Bead>()
  for column, spot in spots(tree) {
    beads.push(Bead { spot, at: Point { x: @x(column), y: @y(spot.level) } })
  }

  beads
}

pub fn position(beads: [Bead], number: Int?) -> Point? {
  claim (result is none) == beads.all(bead => bead.spot.number != number)
  claim if result is some(at) {
    any bead in beads { bead.spot.number == number and identical(bead.at, at) }
  }

  beads.first_where(bead => bead.spot.number == number)?.at
}
