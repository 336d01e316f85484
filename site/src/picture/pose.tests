import random
import ../rules/crops { Crop }
import ../rules/game { Game }

fn pose_of(round: Round) -> Pose {
  Pose(round, Grid {
    width: 900.0,
    top: 100.0,
    ground: 500.0,
    floor: 7,
    columns: round.game.attached + 1,
  })
}

test "the fruit rolls toward the side that it's going to take" {
  fruit = each(20, 80)
  var round = Round(Game([50, fruit], 7, planted: 1), false)
  round.roll_on()
  pose = pose_of(round)
  expect pose.tumbler is some(falling)
    and position(pose.beads, 50) is some(fork)
    and (falling.at.x < fork.x) == (fruit == 20)
    and falling.at.y < fork.y
}

test "hanging fruit is in order even while it glides" (seed: Int, presses: [Bool; 60]) {
  var round = Round(Game(Crop.mixed.numbers(seed), 7), false)
  var pose = pose_of(round)
  for is_press in presses {
    if is_press { _ = round.press() }
    round.roll_on()
    pose = pose.glided(pose_of(round), 0.2)
    hanging = pose.beads.filter(bead => not pose.is_bud(bead)).sorted_by(bead => bead.at.x)
    expect hanging.map(bead => bead.spot.number)
      == round.game.numbers[..round.game.attached].sorted()
  }
}

// Plays a whole game at random. A share of 0.05 is one frame at 240 a second, and 0.75 is one
// at 10.
fn expect_order_in_each_frame(crop: Crop, seed: Int, share: F64, most_moves: Int) {
  var round = Round(Game(crop.numbers(seed), 7), false), player = random.new(seed)
  var pose = pose_of(round)
  while round.game.ending() is none {
    for _ in 0..player.below(most_moves + 1) {
      if player.below(3) == 0 { _ = round.press() } else { round.roll_on() }
    }

    pose = pose.glided(pose_of(round), share)
    expect pose.beads.filter(bead => not pose.is_bud(bead)).map(bead => bead.spot.number)
      == round.game.numbers[..round.game.attached].sorted()
    for i in 1..pose.beads.size { expect pose.beads[i - 1].at.x < pose.beads[i].at.x }
  }
}

test "it stays in order at any frame rate, with several moves to a frame" (crop: Crop, seed: Int) {
  expect_order_in_each_frame(crop, seed, each(0.05, 0.2, 0.75), each(2, 12))
}

test "a fruit that attaches while its bud is still growing is in order" {
  expect_order_in_each_frame(:mixed, 520, 0.05, 2)
}

test "a bud that grows from a fruit that has just landed is on its own side of that fruit" {
  var round = Round(Game(each([50, 80, 60], [50, 20, 40]), 7, planted: 1), false)
  round.roll_on()
  before = pose_of(round)
  round.roll_on()
  expect before.glided(pose_of(round), 0.2).beads is [a, b, c] and a.at.x < b.at.x < c.at.x
}

test "a glide comes to rest" {
  var round = Round(Game([1, 2, 3, 4], 7, planted: 3), false)
  var pose = pose_of(round)
  round.roll_on()
  expect round.press()
  for _ in 0..60 { pose = pose.glided(pose_of(round), 0.2) }
  expect pose == pose_of(round)
}

test "fruit stays in order while moves are made and taken back" (crop: Crop, seed: Int) {
  share = each(0.05, 0.75)
  var round = Round(Game(crop.numbers(seed), 7), false), player = random.new(seed)
  var pose = pose_of(round)
  for _ in 0..100 {
    for _ in 0..player.below(4) {
      match player.below(6) {
        0 | 1 => round.undo()
        2 => _ = round.press()
        else => round.roll_on()
      }
    }

    pose = pose.glided(pose_of(round), share)
    for i in 1..pose.beads.size { expect pose.beads[i - 1].at.x < pose.beads[i].at.x }
  }
}
