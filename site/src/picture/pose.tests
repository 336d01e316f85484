import ../rules/crops { Crop }
import ../rules/game { Game }

fn pose_of(round: Round) -> Pose {
  Pose(round, Grid {
    width: 900.0,
    top: 100.0,
    ground: 500.0,
    floor: 7,
    columns: round.game.attached + 1,
  })
}

test "the fruit rolls toward the side that it's going to take" {
  fruit = each(20, 80)
  var round = Round(Game([50, fruit], 7, planted: 1), false)
  round.roll_on()
  pose = pose_of(round)
  expect pose.tumbler is some(falling)
    and position(pose.beads, 50) is some(fork)
    and (falling.at.x < fork.x) == (fruit == 20)
    and falling.at.y < fork.y
}

test "hanging fruit is in order even while it glides" (seed: Int, presses: [Bool; 60]) {
  var round = Round(Game(Crop.mixed.numbers(seed), 7), false)
  var pose = pose_of(round)
  for is_press in presses {
    if is_press { _ = round.press() }
    round.roll_on()
    pose = pose.glided(pose_of(round), 0.2)
    hanging = pose.beads.filter(bead => not pose.is_bud(bead)).sorted_by(bead => bead.at.x)
    expect hanging.map(bead => bead.spot.number)
      == round.game.numbers[..round.game.attached].sorted()
  }
}

test "a glide comes to rest" {
  var round = Round(Game([1, 2, 3, 4], 7, planted: 3), false)
  var pose = pose_of(round)
  round.roll_on()
  expect round.press()
  for _ in 0..60 { pose = pose.glided(pose_of(round), 0.2) }
  expect pose == pose_of(round)
}
