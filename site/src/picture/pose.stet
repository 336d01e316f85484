// Where everything is at one moment. The game moves in jumps, and the pose that's drawn glides
// after it.
import ../rules/round { Round }
import ../rules/tree { forks_above, is_ascending, reading, route_of }
import ./layout { Bead, Grid, Point, is_true_to, position }

pub data Tumbler { number: Int, at: Point, spin: F64 = 0.0 }

// The falling fruit has a bead too, which is the bud where it's going to attach.
pub data Pose { beads: List<Bead>, radius: F64, tumbler: Tumbler? }

const above_the_leaves = -30.0

pub fn Pose.new(round: Round, grid: Grid) -> Pose {
  spec hanging = round.game.tree
  spec shown = result.beads.map(bead => bead.spot.number)
  claim is_ascending(shown)
  claim every n: Int {
    shown.has(n) == (reading(hanging).has(n) or round.game.falling() == n)
  }

  // Making room for the bud moves no fruit, and the bud is at the end of the falling fruit's route.
  claim every bead in result.beads {
    n = bead.spot.number
    above = if reading(hanging).has(n) { forks_above(hanging, n) } else { route_of(hanging, n) }
    is_true_to(bead.spot, above, 1, none)
  }

  radius = grid.radius()
  fruit = round.game.falling()
    else return Pose { beads: grid.beads(round.game.tree), radius, tumbler: none }

  beads = grid.beads(round.game.tree.with_fruit(fruit))
  Pose { tumbler: tumbler(round, fruit, beads, radius), beads, radius }
}

pub fn Pose.is_bud(self, bead: Bead) -> Bool { @tumbler?.number == bead.spot.number }

// The fruit is lowered onto the top fork. Then it rolls off each one, toward the side it will take.
fn tumbler(round: Round, fruit: Int, beads: [Bead], radius: F64) -> Tumbler? {
  :fork(_, number, _) = round.game.passing() else {
    top = (try beads.first_where(bead => bead.spot.level == 1)).at
    y = toward(above_the_leaves, top.y - 2.0 * radius, min(0.6 + round.progress * 0.4, 1.0))
    return Tumbler { number: fruit, at: Point { x: top.x, y } }
  }

  fork = try position(beads, number)
  angle = (if fruit < number { -1.0 } else { 1.0 }) * (0.2 + 0.9 * round.progress * round.progress)
  at = Point { x: fork.x + 2.0 * radius * angle.sin(), y: fork.y - 2.0 * radius * angle.cos() }
  Tumbler { number: fruit, at, spin: angle * 140.0 }
}

// Goes `share` of the way to the target, where 1 is all of it. What's drawn is always the target's
// fruit and branches, and only their positions lag.
pub fn Pose.glided(self, target: Pose, share: F64) -> Pose {
  claim result.beads.map(bead => bead.spot) == target.beads.map(bead => bead.spot)
  claim result.tumbler?.number == target.tumbler?.number

  var beads = List<Bead>(), previous: Point? = none
  for bead in target.beads {
    // Beads that start in order and end in order can't cross on the way.
    var from = @start(bead, target)
    if previous is some(neighbor) { from.x = max(from.x, neighbor.x) }
    beads.push(Bead { ..bead, at: point_toward(from, bead.at, share) })
    previous = from
  }

  Pose {
    beads,
    radius: toward(@radius, target.radius, share),
    tumbler: target.tumbler.map(goal => tumbler_toward(@tumbler, goal, share)),
  }
}

// A new bud grows out of its parent, and a fruit that has just attached drops into its bud's place.
fn Pose.start(self, bead: Bead, target: Pose) -> Point {
  at = position(@beads, bead.spot.number) else position(@beads, bead.spot.parent) else bead.at
  if @tumbler is some(landed) and @is_bud(bead) and not target.is_bud(bead) {
    // It starts on its own side of its parent, so that it's never seen out of order.
    parent = position(@beads, bead.spot.parent) else at
    return Point { x: (parent.x + at.x) / 2.0, y: landed.at.y }
  }

  at
}

fn tumbler_toward(current: Tumbler?, goal: Tumbler, share: F64) -> Tumbler {
  from = match current {
    some(same) if same.number == goal.number => same
    else => Tumbler { number: goal.number, at: Point { x: goal.at.x, y: above_the_leaves } }
  }

  Tumbler {
    ..goal,
    at: point_toward(from.at, goal.at, share),
    spin: toward(from.spin, goal.spin, share),
  }
}

fn point_toward(from: Point, to: Point, share: F64) -> Point {
  Point { x: toward(from.x, to.x, share), y: toward(from.y, to.y, share) }
}

// This arrives exactly once it's close, so that a still picture stops being redrawn.
fn toward(from: F64, to: F64, share: F64) -> F64 {
  if (to - from).abs() < 0.05 { to } else { from + (to - from) * share }
}
