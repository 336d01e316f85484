// The wood between the fruit.
import ./layout { Bead, Point, position }

// The curve from a fruit's parent down to it. The top fruit hangs from above the picture.
pub fn curve(beads: [Bead], bead: Bead) -> Text {
  to = bead.at
  from = position(beads, bead.spot.parent) else Point { x: to.x, y: 0.0 }
  drop = to.y - from.y
  "M {pair(from.x, from.y)} C {pair(from.x + (to.x - from.x) * 0.35, from.y + drop * 0.4)}"
    + " {pair(to.x, from.y + drop * 0.2)} {pair(to.x, to.y)}"
}

fn pair(x: F64, y: F64) -> Text { "{x.to_fixed(1)} {y.to_fixed(1)}" }

// A branch is thicker the more it carries.
pub view Branches(beads: List<Bead>, radius: F64) {
  for bead in beads key bead.spot.number {
    <path
      class="branch"
      d={curve(beads, bead)}
      stroke-width={(radius * (0.08 + 0.085 * F64(bead.spot.load).sqrt())).to_fixed(1)}
    />
  }
}
