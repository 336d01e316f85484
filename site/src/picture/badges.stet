// Where the two badges go that say how deep each side of the lit fork is.
import ./layout { Grid, Point }
import ./pose { Pose }

pub const half_width = 16.0
pub const half_height = 10.0

// The middles of the two badges, which are level with each other.
pub data Badges { left: F64, right: F64, y: F64 }

pub fn Badges.new(fork: Point, pose: Pose, grid: Grid) -> Badges {
  // However little room there is, they're clear of every fruit on the tree, and of the bud.
  claim every bead in pose.beads { not result.touches(bead.at, pose.radius) }

  reach = pose.radius + 19.0
  Badges {
    left: max(fork.x - reach, half_width + 1.0),
    right: min(fork.x + reach, grid.width - half_width - 1.0),
    y: fork.y + pose.radius + 12.0,
  }
}

// Whether either badge comes within a pixel of the square that holds a fruit.
fn Badges.touches(self, fruit: Point, radius: F64) -> Bool {
  (across, down) = (half_width + radius + 1.0, half_height + radius + 1.0)
  (@y - fruit.y).abs() < down
    and ((@left - fruit.x).abs() < across or (@right - fruit.x).abs() < across)
}
