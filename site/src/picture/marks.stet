// The marks that help a player to decide: the fruit's route, the rings and the spotlight.
import ../rules/advice { shapes }
import ../rules/game { Game }
import ../rules/tree { Tree }
import ./badges { Badges, half_height, half_width }
import ./branches { curve }
import ./fruit { placement }
import ./layout { Grid, position }
import ./pose { Pose }

// The way that the fruit will go if nothing more is rotated, down to the bud where it would attach.
pub view Route(game: Game, pose: Pose) {
  live stops = if game.falling() is some(fruit) {
    game.tree.route(fruit) + [fruit]
  } else {
    List<Int>()
  }

  <g class="route" class.doomed={@stops.size >= game.floor}>
    for bead in pose.beads.filter(bead => @stops.has(bead.spot.number)) key bead.spot.number {
      <path class="trail" d={curve(pose.beads, bead)}/>
      if pose.is_bud(bead) {
        <circle class="bud" r="18" transform={placement(bead.at, pose.radius)}/>
      }
    }
  </g>
}

// A ring around each fork that's worth rotating.
pub view Rings(game: Game, pose: Pose) {
  live found = shapes(game)

  for number, shape in @found key number {
    if shape.has_ring() and position(pose.beads, number) is some(at) {
      <circle class="ring {shape.name}" r="25" transform={placement(at, pose.radius)}/>
    }
  }
}

// Lights up the fork that a press would rotate. Its rim runs out with the fruit's time there.
pub view Spotlight(passing: Tree, pose: Pose, progress: F64) {
  :fork(_, number, _) = passing else return
  at = position(pose.beads, number) else return

  <g transform="{placement(at, pose.radius)} rotate(-90)">
    <circle class="spotlight" r="32"/>
    <circle class="timer" r="32" pathLength="1" stroke-dasharray="{1.0 - progress} 1"/>
  </g>
}

// How deep each side of that fork is, with an arrow on the side that a press would lift.
pub view Depths(passing: Tree, pose: Pose, grid: Grid) {
  :fork(left, number, right) = passing else return
  at = position(pose.beads, number) else return
  pair = Badges(at, pose, grid)

  // Badges that have had to rise are tied to their fork, or they'd seem to belong to a higher one.
  foot = pair.y + half_height

  if foot < at.y {
    <path class="tether" d="M {pair.left} {foot} L {at.x} {at.y} L {pair.right} {foot}"/>
  }
  <Depth x={pair.left} y={pair.y} depth={left.depth()} other={right.depth()}/>
  <Depth x={pair.right} y={pair.y} depth={right.depth()} other={left.depth()}/>
}

view Depth(x: F64, y: F64, depth: Int, other: Int) {
  <g class="depth" class.deeper={depth > other} transform="translate({x} {y})">
    <rect
      x={-half_width}
      y={-half_height}
      width={2.0 * half_width}
      height={2.0 * half_height}
      rx={half_height}
    />
    <text y="4.5">
      if depth > other { "{depth}↑" } else { "{depth}" }
    </text>
  </g>
}
