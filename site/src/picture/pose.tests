import random
import ../rules/crops { Crop }
import ../rules/game { Game }
import ../rules/round { Control }

fn pose_of(round: Round) -> Pose {
  Pose(round, Grid {
    width: 900.0,
    top: 100.0,
    ground: 500.0,
    floor: 7,
    columns: round.game.attached + 1,
  })
}

test "the fruit rolls toward the side that it's going to take" {
  fruit = each(20, 80)
  var round = Round(Game([50, fruit], 7, planted: 1), false)
  round.roll_on()
  pose = pose_of(round)
  expect pose.tumbler is some(falling)
    and position(pose.beads, 50) is some(fork)
    and (falling.at.x < fork.x) == (fruit == 20)
    and falling.at.y < fork.y
}

// Applies each frame's controls, and then glides `share` of the way. A share of 0.05 is one frame
// at 240 a second, and 0.75 is one at 10.
fn expect_order_in_each_frame(numbers: [Int], frames: [List<Control>], share: F64) {
  var round = Round(Game(numbers, 7), false)
  var pose = pose_of(round)
  for controls in frames {
    for control in controls { round.apply(control) }
    pose = pose.glided(pose_of(round), share)
    expect pose.beads.filter(bead => not pose.is_bud(bead)).map(bead => bead.spot.number)
      == round.game.fallen().sorted()
    for i in 1..pose.beads.size { expect pose.beads[i - 1].at.x < pose.beads[i].at.x }
  }
}

test "hanging fruit is in order even while it glides" (seed: Int, presses: [Bool; 60]) {
  var frames = List<List<Control>>()
  for is_press in presses {
    frames.push(if is_press { [:rotate, :roll_on] } else { [:roll_on] })
  }

  expect_order_in_each_frame(Crop.mixed.numbers(seed), frames, 0.2)
}

// Up to `most` controls, each of them drawn from `choices`.
fn random_frame(edit player: random.Rng, choices: [Control], most: Int) -> List<Control> {
  var controls = List<Control>()
  for _ in 0..player.below(most + 1) { controls.push(choices[player.below(choices.size)]) }
  controls
}

// The frames of a whole game that's played at random.
fn whole_game(numbers: [Int], seed: Int, most: Int) -> List<List<Control>> {
  var round = Round(Game(numbers, 7), false), player = random.new(seed)
  var frames = List<List<Control>>()
  while round.game.ending() is none {
    controls = random_frame(edit player, [:rotate, :roll_on, :roll_on], most)
    for control in controls { round.apply(control) }
    frames.push(controls)
  }

  frames
}

test "it stays in order at any frame rate, with several moves to a frame" (crop: Crop, seed: Int) {
  numbers = crop.numbers(seed)
  expect_order_in_each_frame(numbers, whole_game(numbers, seed, each(2, 12)), each(0.05, 0.2, 0.75))
}

test "fruit stays in order while moves are made and taken back" (crop: Crop, seed: Int) {
  choices: List<Control> = [:undo, :undo, :rotate, :roll_on, :roll_on, :roll_on]
  var player = random.new(seed), frames = List<List<Control>>()
  for _ in 0..100 { frames.push(random_frame(edit player, choices, 3)) }
  expect_order_in_each_frame(crop.numbers(seed), frames, each(0.05, 0.75))
}

test "a fruit that attaches while its bud is still growing is in order" {
  numbers = Crop.mixed.numbers(520)
  expect_order_in_each_frame(numbers, whole_game(numbers, 520, 2), 0.05)
}

test "a bud that grows from a fruit that has just landed is on its own side of that fruit" {
  var round = Round(Game(each([50, 80, 60], [50, 20, 40]), 7, planted: 1), false)
  round.roll_on()
  before = pose_of(round)
  round.roll_on()
  expect before.glided(pose_of(round), 0.2).beads is [a, b, c] and a.at.x < b.at.x < c.at.x
}

test "a glide comes to rest" {
  var round = Round(Game([1, 2, 3, 4], 7, planted: 3), false)
  var pose = pose_of(round)
  round.roll_on()
  expect round.press()
  for _ in 0..60 { pose = pose.glided(pose_of(round), 0.2) }
  expect pose == pose_of(round)
}
