import random
import ../rules/balanced { Balanced }
import ../rules/crops { Crop }
import ../rules/game { Game }
import ../rules/puzzles
import ../rules/round { Round, seconds_per_fork }
import ./layout { digits_for, position, spots, stage_grid }

// The least that a board leaves for its picture, sideways, under a hint and above the Start card,
// and then some phones and laptops.
const stages: List<(F64, F64)> = [
  (240.0, 260.0),
  (304.0, 225.0),
  (598.0, 190.0),
  (359.0, 296.0),
  (344.0, 359.0),
  (374.0, 560.0),
  (918.0, 390.0),
  (1338.0, 870.0),
]

// How far a point is from the box of the badge whose middle is at x and y.
fn distance(at: Point, x: F64, y: F64) -> F64 {
  max((at.x - x).abs() - 16.0, 0.0).hypot(max((at.y - y).abs() - 10.0, 0.0))
}

// Where the falling fruit is as it comes to its fork, halfway through its time, and as it leaves.
fn rolling_places(round: Round, grid: Grid) -> List<Point> {
  var rolling = copy round, places = List<Point>()
  for _ in 0..3 {
    places.push(Pose(rolling, grid).tumbler?.at else panic("a fruit is falling"))
    rolling.pass_time(0.49 * seconds_per_fork(round.game.attached))
  }

  places
}

fn expect_good_badges(game: Game) {
  :fork(_, number, _) = game.passing() else return
  round = Round(game, true)
  for (width, height) in stages {
    grid = stage_grid(width, height, game.floor, game.attached + 1, digits_for(game.numbers))
    pose = Pose(round, grid)
    fork = position(pose.beads, number) else panic("the lit fork is on the tree")
    Badges { left, right, y } = Badges(fork, pose, grid)
    for at in pose.beads.map(bead => bead.at) + rolling_places(round, grid) {
      expect distance(at, left, y) > pose.radius and distance(at, right, y) > pose.radius
    }

    // They're whole and apart, in the picture and above the numbers on the ground.
    expect 16.0 <= left and left + 32.0 < right and right <= width - 16.0
    expect 10.0 <= y <= grid.ground - 10.0

    // Each is on its own side of the fork, unless that's outside the picture.
    expect (left < fork.x or left < 18.0) and (right > fork.x or right > width - 18.0)
  }
}

// Presses at about one fork in three.
fn expect_good_badges_throughout(take game: Game, seed: Int) {
  var player = random.new(seed)
  while game.ending() is none {
    expect_good_badges(game)
    if player.below(3) == 0 { _ = game.press() } else { game.advance() }
  }
}

test "the badges have room at every stop of any game, on any stage" (crop: Crop, seed: Int) {
  set_time_limit(120s)
  expect_good_badges_throughout(Game(crop.numbers(seed), 7), seed)
}

test "they have room in the puzzles, whose levels are further apart" (seed: Int) {
  set_time_limit(120s)
  for puzzle in puzzles.all { expect_good_badges_throughout(puzzle.game(), seed) }
}

test "they have room at every fork of a full tree, and of one whose top fork is at the edge" {
  set_time_limit(120s)
  (above, count) = each((List<Int>(), 63), ([0], 31), ([99], 31))
  tree = Balanced(List.filled_by(count, i => 2 * i + 2)).tree
  planted = above + spots(tree).sorted_by(spot => spot.level).map(spot => spot.number)
  for gap in 0..=count {
    var game = Game(planted + [2 * gap + 1], 7, planted: planted.size)
    while game.ending() is none {
      expect_good_badges(game)
      game.advance()
    }
  }
}
