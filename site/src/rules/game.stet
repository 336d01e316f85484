// A game, one move at a time. Nothing here knows about time or the screen.
import ./rotation {
  branch_on_route, deeper_side, is_even, is_rotation, moves_only, rotated_on_route,
}
import ./textbook { plain_of }
import ./tree {
  Tree, depth_of, is_ascending, is_attachment, reached, reading, route_of, side_taken,
}

pub type Ending = touched_floor | basket_empty
pub type Whereabouts = hanging | falling

pub type Game {
  // Every number of the game, in the order that they fall.
  pub readonly numbers: List<Int>,
  // A branch touches the floor when it's this many levels deep.
  pub readonly floor: Int,
  pub readonly tree: Tree = :bare,
  pub readonly attached: Size = 0,
  // The level of the fork that the falling fruit is passing, or 0 while it's above the tree.
  pub readonly level: Size = 0,
  pub readonly rotations: Int = 0,
}
  claim @attached <= @numbers.size
  claim are_different(@numbers)
  // Read from left to right, the numbers are in order, and none is doubled.
  claim is_ascending(reading(@tree))
  // The tree holds every number that has fallen, and no others.
  claim every n: Int { reading(@tree).has(n) == @numbers[..@attached].has(n) }
  // So each fruit that's counted is hanging there.
  claim reading(@tree).size == @attached
  // No branch goes through the floor.
  claim depth_of(@tree) <= max(@floor, 0)
  // The falling fruit is never past the last fork of its route.
  claim @level == 0 or (is_under_way(self) and @level <= route_of(@tree, @numbers[@attached]).size)

fn are_different(numbers: [Int]) -> Bool {
  claim result == every i in 0..numbers.size { not numbers[..i].has(numbers[i]) }

  for i, number in numbers {
    if numbers[..i].has(number) { return false }
  }

  true
}

pub spec fn is_under_way(game: Game) -> Bool {
  depth_of(game.tree) < game.floor and game.attached < game.numbers.size
}

// The branch whose top fork the falling fruit is passing. It's bare if there's none.
pub spec fn lit_branch(game: Game) -> Tree {
  if game.level == 0 or not is_under_way(game) { return :bare }
  reached(game.tree, game.numbers[game.attached], game.level - 1)
}

// The first `planted` numbers are already hanging when the game begins.
pub fn Game.new(numbers: [Int], floor: Int, planted: Size = 0) -> Game {
  require are_different(numbers)
  claim result.numbers == numbers and result.floor == floor
  claim result.level == 0 and result.rotations == 0
  claim result.attached == planted or (result.attached < planted and not is_under_way(result))
  claim result.tree == plain_of(numbers[..result.attached])

  var game = Game { numbers, floor }
  for _ in 0..planted { game.attach() }
  game
}

pub fn Game.ending(self) -> Ending? {
  claim (result == Ending.touched_floor) == (depth_of(@tree) >= @floor)
  claim (result is none) == (depth_of(@tree) < @floor and @attached < @numbers.size)

  if @tree.depth() >= @floor { return Ending.touched_floor }
  if @attached == @numbers.size { return Ending.basket_empty }
  none
}

// The numbers that have attached, in the order that they fell.
pub fn Game.fallen(self) -> [Int] {
  claim every n: Int { result.has(n) == reading(@tree).has(n) }

  @numbers[..@attached]
}

pub fn Game.falling(self) -> Int? {
  claim result == if is_under_way(self) { some(@numbers[@attached]) } else { none }

  if @ending() is none { @numbers[@attached] } else { none }
}

// The numbers that are waiting behind the one that's falling.
pub fn Game.waiting(self) -> List<Int> {
  claim if is_under_way(self) {
    @numbers[..@attached + 1] + result == @numbers
  } else {
    result.is_empty()
  }

  if @ending() is none { @numbers[@attached + 1..] } else { [] }
}

// Where a number is, if it has left the basket. Such a number can't be added.
pub fn Game.whereabouts(self, number: Int) -> Whereabouts? {
  claim (result == Whereabouts.hanging) == reading(@tree).has(number)
  claim (result == Whereabouts.falling) == (@falling() == number)

  if @fallen().has(number) { return Whereabouts.hanging }
  if @falling() == number { Whereabouts.falling } else { none }
}

// The fruit that touches the floor doesn't count.
pub fn Game.score(self) -> Int {
  claim result == if depth_of(@tree) < @floor { @attached } else { @attached - 1 }

  if @ending() == Ending.touched_floor { @attached - 1 } else { @attached }
}

// The fork that the falling fruit is passing, with all that hangs from it. It's bare if there's
// none.
pub fn Game.passing(self) -> Tree {
  claim result == lit_branch(self)
  claim (result is :bare) == (@level == 0)

  fruit = @falling() else return :bare
  if @level == 0 { :bare } else { branch_on_route(@tree, fruit, @level - 1) }
}

// Rotates the fork that's being passed, and returns whether anything moved.
pub fn Game.press(edit self) -> Bool {
  claim is_rotation(lit_branch(old self), lit_branch(self))
  claim moves_only(lit_branch(old self), old @tree, @tree)
  claim result == not is_even(lit_branch(old self))
  claim if result { @rotations == old @rotations + 1 }
  claim identical(self, Game { ..old self, tree: @tree, rotations: @rotations })
  claim if not result { identical(self, old self) }

  // This is the rotation that the rings try out beforehand.
  claim if result {
    @tree == rotated_on_route(old @tree, @numbers[@attached], @level - 1)
  }

  // A press never loses the game, or changes how the numbers read.
  claim @ending() == old @ending()
  claim reading(@tree) == reading(old @tree)

  if deeper_side(@passing()) is none { return false }
  @tree = rotated_on_route(@tree, @numbers[@attached], @level - 1)
  proof tree.route_ends_where_bare(@tree, @numbers[@attached], @level - 1)
  @rotations += 1
  true
}

// Makes `number` the next to fall, and returns whether it could. If it's already waiting, it's
// brought forward, since a second one would be doubled on the tree.
pub fn Game.add(edit self, number: Int) -> Bool {
  claim result
    == (is_under_way(old self) and not reading(@tree).has(number) and old @falling() != number)
  claim if not result { identical(self, old self) }
  claim identical(self, Game { ..old self, numbers: @numbers })
  claim if result {
    @waiting() == [number] + (old @waiting()).filter(other => other != number)
  }

  // The rival and the never-rotated tree are grown from these, so the past mustn't be rewritten.
  claim if result { @numbers[..@attached + 1] == (old @numbers)[..@attached + 1] }

  // No number is lost, and no other slips in.
  claim if result {
    every n: Int { @numbers.has(n) == (n == number or (old @numbers).has(n)) }
  }

  if @ending() is not none or @whereabouts(number) is not none { return false }
  @numbers = @numbers[..@attached + 1] + [number] + @waiting().filter(other => other != number)
  true
}

// Where the falling fruit goes next: onto the top fork, and then down one side of each that it
// passes.
spec fn next_branch(game: Game) -> Tree {
  if game.level == 0 or not is_under_way(game) { return game.tree }
  side_taken(lit_branch(game), game.numbers[game.attached])
}

// Moves the falling fruit on to its next fork, or attaches it if there are no more.
pub fn Game.advance(edit self) {
  claim if not is_under_way(old self) { identical(self, old self) }

  // The fruit stops at every fork in its way, and attaches only when it comes to a bare side.
  claim if is_under_way(old self) and next_branch(old self) is not :bare {
    lit_branch(self) == next_branch(old self)
      and @level == old @level + 1
      and identical(self, Game { ..old self, level: @level })
  }

  claim if is_under_way(old self) and next_branch(old self) is :bare {
    is_attachment(old @tree, old @numbers[@attached], @tree)
      and route_of(old @tree, old @numbers[@attached]).size == old @level
      and @attached == old @attached + 1
      and identical(self, Game { ..old self, tree: @tree, attached: @attached, level: 0 })
  }

  // As for the other two trees, a fruit scores unless it attaches on the floor, and then none
  // follows.
  claim if @attached > old @attached {
    if route_of(old @tree, old @numbers[@attached]).size + 1 < @floor {
      @score() == old @score() + 1
    } else {
      @score() == old @score() and not is_under_way(self)
    }
  }

  fruit = @falling() else return
  proof if @level > 0 { tree.one_step_further(@tree, fruit, @level - 1) }
  if @level < @tree.route(fruit).size { @level += 1 } else { @attach() }
}

fn Game.attach(edit self) {
  fruit = @falling() else return
  @tree = @tree.with_fruit(fruit)
  @attached += 1
  @level = 0
}
