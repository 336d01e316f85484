import random
import ./crops { Crop }
import ./tree { grown_from }

fn shapes_in_order(numbers: [Int]) -> List<Shape> {
  found = shapes(Game(numbers, 7, planted: numbers.size))
  numbers.sorted().filter_map(number => found.get(number))
}

expect shapes_in_order([2, 1, 3]) == [:even, :even, :even]
expect shapes_in_order([1, 2, 3]) == [:leaning, :tilted, :even]
expect shapes_in_order([3, 1, 2]) == [:elbow, :even, :kinked]
expect shapes_in_order([1, 3, 2]) == [:kinked, :even, :elbow]

// A bend isn't a kink if the other side nearly balances it.
expect shapes_in_order([3, 1, 2, 4]) == [:tilted, :even, :tilted, :even]

test "rotating an elbow always straightens its kink" (numbers: List<u8>) {
  branch = grown_from(numbers.map(number => Int(number)))
  side = kinked_side(branch) else return
  outermost = if side == :left { -1 } else { 256 }
  expect kinked_side(rotated_on_route(branch, outermost, 1)) is none
    or rotated_on_route(branch, outermost, 1).depth() < branch.depth()
}

fn survives_this_fruit(take game: Game) -> Bool {
  attached = game.attached
  while game.attached == attached { game.advance() }
  game.ending() != some(:touched_floor)
}

test "no ring costs a fruit that was safe, and a rescue saves it" (crop: Crop, seed: Int) {
  var game = Game(crop.numbers(seed), 6)
  while game.ending() is none {
    if game.passing() is :fork(_, number, _)
        and shapes(game).get(number) is some(found)
        and found.has_ring() {
      should_survive = found == :rescue or survives_this_fruit(game)
      expect game.press()
      expect survives_this_fruit(game) or not should_survive
    }

    game.advance()
  }
}

// A player who ignores the rings grows trees that one who follows them never sees.
test "after any play, the advice is right about what a press would do" (crop: Crop, seed: Int) {
  var game = Game(crop.numbers(seed), 6), player = random.new(seed)
  while game.ending() is none {
    if game.passing() is :fork(_, number, _) {
      found = shapes(game).get(number) else panic("every fork has a shape")
      var pressed = copy game
      expect pressed.press() == (found != :even)
      fates = (survives_this_fruit(game), survives_this_fruit(pressed))
      expect (found == :trap) == (fates == (true, false))
      if found == :rescue { expect fates == (false, true) }
      if fates.0 != fates.1 { expect found.has_ring() == fates.1 }
      loses_rescue = not fates.0 and one_press_is_enough(game) and not one_press_is_enough(pressed)
      expect (found == :spoiler) == loses_rescue
      if found is not :rescue | :trap | :spoiler {
        expect (found == :leaning) == (pressed.passing().depth() < game.passing().depth())
      }
    }

    if player.below(3) == 0 { _ = game.press() } else { game.advance() }
  }
}

// Presses for as long as the lit fork has a ring, all the way down.
fn follow_the_rings(edit game: Game) {
  attached = game.attached
  while game.attached == attached {
    is_at_ring = game.passing() is :fork(_, number, _)
      and shapes(game).get(number) is some(found)
      and found.has_ring()

    if is_at_ring { expect game.press() } else { game.advance() }
  }
}

test "no ring at 24 throws away the press at 55 that saves 43" {
  var game = Game([64, 24, 69, 55, 45, 43], 5, planted: 5)
  expect shapes(game).get(55) is some(found) and found.has_ring()
  follow_the_rings(edit game)
  expect game.ending() == game.Ending.basket_empty
}

fn one_press_is_enough(take game: Game) -> Bool {
  attached = game.attached
  while game.attached == attached {
    var pressed = copy game
    if pressed.press() and survives_this_fruit(pressed) { return true }
    game.advance()
  }

  game.ending() != some(:touched_floor)
}

test "following the rings never loses a fruit that one press would save" (crop: Crop, seed: Int) {
  var game = Game(crop.numbers(seed), each(5, 7))
  while game.ending() is none {
    before = copy game
    follow_the_rings(edit game)
    if game.ending() == some(:touched_floor) { expect not one_press_is_enough(before) }
  }
}
