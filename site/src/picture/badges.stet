// Where the two badges go that say how deep each side of the lit fork is.
import ./layout { Grid, Point }
import ./pose { Pose }

pub const half_width = 16.0
pub const half_height = 10.0

// A badge that comes this close to a fruit touches it. It's placed a `gap` away, which is more, so
// that it's clear of the fruit that it was placed by.
const least_gap = 1.0
const gap = 2.0

// From a fruit's edge to the middle of a badge that's placed beside it, or above or below it.
const step_across = half_width + gap
const step_down = half_height + gap

// The middles of the two badges, which are level with each other.
pub data Badges { left: F64, right: F64, y: F64 }

pub fn Badges.new(fork: Point, pose: Pose, grid: Grid) -> Badges {
  // However little room there is, they're clear of every fruit on the tree, and of the bud.
  claim every bead in pose.beads { not result.touches(bead.at, pose.radius) }

  radius = pose.radius
  taken = pose.beads.map(bead => bead.at) + rolling_room(fork, radius)

  // Their usual place is off the fork's lower corners, between its level and the next. The extra
  // pixel across is only for looks.
  below = flanking(fork.x, radius + step_across + 1.0, fork.y + radius + step_down, grid)
  if not taken.any(fruit => below.touches(fruit, radius)) { return below }

  // Otherwise they go beside the fork, past the falling fruit, whose far edge rolls three radii
  // from the fork's middle. They rise past any other fruit there, and there's room above the tree.
  var pair = flanking(fork.x, 3.0 * radius + step_across, fork.y, grid)
  while taken.first_where(fruit => pair.touches(fruit, radius)) is some(fruit) {
    pair.y = fruit.y - radius - step_down
  }

  pair
}

// Fruit in these places would cover all that the falling one rolls over. Keeping clear of them
// all lets the badges stand still while it rolls.
fn rolling_room(fork: Point, radius: F64) -> List<Point> {
  [(-2.0, 0.0), (-2.0, -2.0), (0.0, -2.0), (2.0, -2.0), (2.0, 0.0)].map(((across, down)) => Point {
    x: fork.x + across * radius,
    y: fork.y + down * radius,
  })
}

// The badges at `reach` to each side of x, but apart, inside the picture and off the ground.
fn flanking(x: F64, reach: F64, y: F64, grid: Grid) -> Badges {
  (edge, spacing) = (half_width + least_gap, 2.0 * half_width + gap)
  Badges {
    left: max(min(x - reach, grid.width - edge - spacing), edge),
    right: min(max(x + reach, edge + spacing), grid.width - edge),
    y: min(y, grid.ground - half_height),
  }
}

// Whether either badge comes too close to the square that holds a fruit.
fn Badges.touches(self, fruit: Point, radius: F64) -> Bool {
  (across, down) = (half_width + radius + least_gap, half_height + radius + least_gap)
  (@y - fruit.y).abs() < down
    and ((@left - fruit.x).abs() < across or (@right - fruit.x).abs() < across)
}
