// What a rotation would do for each fork, which the page shows as rings and captions.
import ./game { Game, is_under_way }
import ./rotation { Side, deeper_side, rotated, rotated_on_route }
import ./tree { Tree, depth_of, reading, route_of }

pub type Shape =
  | even     // It can't be rotated.
  | leaning  // One rotation makes it shorter.
  | elbow    // It's the lower fork of a kink, and rotating it straightens the kink.
  | kinked   // It's lopsided, but until its elbow is rotated it only swings across.
  | tilted   // It's uneven, but a rotation leaves it just as long.
  | rescue   // The falling fruit is heading for the floor, and a rotation here saves it.
  | trap     // The falling fruit is safe, and a rotation here sends it toward the floor.
  | spoiler  // A rotation further down would save the falling fruit, but not after one here.

pub fn Shape.has_ring(self) -> Bool {
  claim if self == :trap { not result }
  claim if self is :rescue | :elbow { result }

  self is :leaning | :elbow | :rescue
}

// Whether one press keeps the fruit off the floor, at a fork that's this many steps down or more.
spec fn has_rescue(branch: Tree, fruit: Int, floor: Int, from: Size) -> Bool {
  any steps: Size {
    from <= steps < route_of(branch, fruit).size
      and route_of(rotated_on_route(branch, fruit, steps), fruit).size + 1 < floor
  }
}

// What the advice for a fork says about the falling fruit, which comes to it after this many steps.
spec fn is_sound(advice: Shape?, game: Game, steps: Size) -> Bool {
  fruit = game.numbers.get(game.attached) else return true
  is_safe = route_of(game.tree, fruit).size + 1 < game.floor
  pressed = rotated_on_route(game.tree, fruit, steps)
  will_be_safe = route_of(pressed, fruit).size + 1 < game.floor
  loses_rescue = has_rescue(game.tree, fruit, game.floor, steps)
    and not has_rescue(pressed, fruit, game.floor, steps)

  match (is_safe, will_be_safe) {
    (true, false) => advice == Shape.trap
    (false, true) => advice == Shape.rescue or advice == Shape.elbow
    (false, false) if loses_rescue =>
      advice is some(given) and not given.has_ring() and given != :trap
    else => advice != Shape.trap and advice != Shape.rescue
  }
}

// The forks where the falling fruit can still be helped, which are the lit one and those below it.
spec fn is_ahead(fork: Int, game: Game) -> Bool {
  is_under_way(game) and any steps, number in route_of(game.tree, game.numbers[game.attached]) {
    number == fork and steps + 1 >= game.level
  }
}

// The shape of each fork, by its number. At those that the falling fruit has yet to leave, its fate
// outweighs any other advice.
pub fn shapes(game: Game) -> Map<Int, Shape> {
  claim every n: Int { result.has(n) == reading(game.tree).has(n) }
  claim if is_under_way(game) {
    every steps, fork in route_of(game.tree, game.numbers[game.attached]) {
      steps + 1 < game.level or is_sound(result.get(fork), game, steps)
    }
  }

  // A fork that has been passed is like one off the route, and neither says anything of the fruit.
  claim every n: Int {
    is_ahead(n, game) or result.get(n) == usual_shapes(game.tree).get(n)
  }

  claim every n: Int {
    is_ahead(n, game) or result.get(n) is not some(:rescue | :trap)
  }

  var found = usual_shapes(game.tree)
  fruit = game.falling() else return found
  spec route = route_of(game.tree, fruit)
  proof tree.route_has_different_forks(game.tree, fruit)
  for passed, number in game.tree.route(fruit) {
    invariant every n: Int { found.has(n) == reading(game.tree).has(n) }
    invariant every done in 0..passed {
      done + 1 < game.level or is_sound(found.get(route[done]), game, done)
    }

    invariant every n: Int {
      is_ahead(n, game) or found.get(n) == usual_shapes(game.tree).get(n)
    }

    invariant every later in passed..route.size {
      found.get(route[later]) is not some(:rescue | :trap)
    }

    if passed + 1 < game.level { continue }
    usual = found.get(number) else panic("every fork has a shape")
    found[number] = shape_on_route(game, passed, usual)
  }

  found
}

fn shape_on_route(game: Game, passed: Size, usual: Shape) -> Shape {
  claim if usual is not :rescue | :trap { is_sound(result, game, passed) }

  fruit = game.numbers[game.attached]
  pressed = rotated_on_route(copy game.tree, fruit, passed)
  match (game.tree.would_reach(fruit, game.floor), pressed.would_reach(fruit, game.floor)) {
    (false, true) => :trap
    // An elbow is worth rotating anyway, and its own ring says more about why.
    (true, false) if usual != :elbow => :rescue
    (true, true)
      if can_save(game.tree, fruit, game.floor, passed)
        and not can_save(pressed, fruit, game.floor, passed) => :spoiler
    else => usual
  }
}

fn can_save(branch: Tree, fruit: Int, floor: Int, from: Size) -> Bool {
  claim result == has_rescue(branch, fruit, floor, from)

  for passed in from..branch.route(fruit).size {
    if not rotated_on_route(copy branch, fruit, passed).would_reach(fruit, floor) { return true }
  }

  false
}

// The shapes that the forks have when no fruit is coming their way.
fn usual_shapes(branch: Tree) -> Map<Int, Shape> {
  var found = Map<Int, Shape>()
  add_shapes(edit found, branch, false)
  found
}

fn add_shapes(edit found: Map<Int, Shape>, branch: Tree, is_below_kink: Bool) {
  claim every n: Int {
    found.has(n) == ((old found).has(n) or reading(branch).has(n))
  }

  claim every n, added in found { added is not :rescue | :trap or (old found).get(n) == added }

  :fork(left, number, right) = branch else return
  found[number] = shape(branch, is_below_kink)
  add_shapes(edit found, left, kinked_side(branch) == Side.left)
  add_shapes(edit found, right, kinked_side(branch) == Side.right)
}

fn shape(branch: Tree, is_below_kink: Bool) -> Shape {
  claim (result == :leaning) == (depth_of(rotated(branch)) < depth_of(branch))

  if deeper_side(branch) is none { return :even }
  if rotated(branch).depth() < branch.depth() { return :leaning }
  if is_below_kink { return :elbow }
  if kinked_side(branch) is none { :tilted } else { :kinked }
}

// The side that's deeper by two levels or more, if it bends back toward the middle.
fn kinked_side(branch: Tree) -> Side? {
  :fork(left, _, right) = branch else return none
  if left.depth() > right.depth() + 1 and deeper_side(left) == Side.right { return Side.left }
  if right.depth() > left.depth() + 1 and deeper_side(right) == Side.left { return Side.right }
  none
}
