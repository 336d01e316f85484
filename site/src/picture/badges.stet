// Where the two badges go that say how deep each side of the lit fork is.
import ./layout { Grid, Point }
import ./pose { Pose }

pub const half_width = 16.0
pub const half_height = 10.0

// The middles of the two badges, which are level with each other.
pub data Badges { left: F64, right: F64, y: F64 }

pub fn Badges.new(fork: Point, pose: Pose, grid: Grid) -> Badges {
  // However little room there is, they're clear of every fruit on the tree, and of the bud.
  claim every bead in pose.beads { not result.touches(bead.at, pose.radius) }

  radius = pose.radius
  taken = pose.beads.map(bead => bead.at) + rolling_room(fork, radius)

  // Their usual place is between the fork's level and the next.
  below = flanking(fork.x, radius + 19.0, fork.y + radius + 12.0, grid)
  if not taken.any(fruit => below.touches(fruit, radius)) { return below }

  // Otherwise they go beside the fork, and rise past any fruit there. There's room above the tree.
  var pair = flanking(fork.x, 3.0 * radius + half_width + 2.0, fork.y, grid)
  while taken.first_where(fruit => pair.touches(fruit, radius)) is some(fruit) {
    pair.y = fruit.y - radius - half_height - 2.0
  }

  pair
}

// Fruit in these places would cover all that the falling one rolls over. Keeping clear of them
// all lets the badges stand still while it rolls.
fn rolling_room(fork: Point, radius: F64) -> List<Point> {
  [(-2.0, 0.0), (-2.0, -2.0), (0.0, -2.0), (2.0, -2.0), (2.0, 0.0)].map(((across, down)) => Point {
    x: fork.x + across * radius,
    y: fork.y + down * radius,
  })
}

// The badges at `reach` to each side of x, but apart, inside the picture and off the ground.
fn flanking(x: F64, reach: F64, y: F64, grid: Grid) -> Badges {
  (edge, spacing) = (half_width + 1.0, 2.0 * half_width + 2.0)
  Badges {
    left: max(min(x - reach, grid.width - edge - spacing), edge),
    right: min(max(x + reach, edge + spacing), grid.width - edge),
    y: min(y, grid.ground - half_height),
  }
}

// Whether either badge comes within a pixel of the square that holds a fruit.
fn Badges.touches(self, fruit: Point, radius: F64) -> Bool {
  (across, down) = (half_width + radius + 1.0, half_height + radius + 1.0)
  (@y - fruit.y).abs() < down
    and ((@left - fruit.x).abs() < across or (@right - fruit.x).abs() < across)
}
