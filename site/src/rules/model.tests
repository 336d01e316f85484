// A slow model for tests, which shares no code with the game. It has no tree, but only what a
// player sees: the numbers from left to right, and the level of each. A fork is known by its
// column.
pub data Model { numbers: List<Int> = [], levels: List<Int> = [], rotations: Int = 0 }

pub fn Model.depth(self) -> Int { @levels.max() else 0 }

// The columns that hang below a fork, going left if `step` is -1 and right if it's 1.
fn Model.side(self, fork: Int, step: Int) -> List<Int> {
  var columns = List<Int>(), column = fork + step
  while 0 <= column < @levels.size and @levels[column] > @levels[fork] {
    columns.push(column)
    column += step
  }

  columns
}

fn Model.side_depth(self, fork: Int, step: Int) -> Int {
  @side(fork, step).map(column => @levels[column] - @levels[fork]).max() else 0
}

fn Model.lean(self, fork: Int) -> Int { @side_depth(fork, 1) - @side_depth(fork, -1) }

fn Model.deeper_step(self, fork: Int) -> Int {
  if @lean(fork) < 0 { -1 } else { 1 }
}

fn Model.deeper_child(self, fork: Int) -> Int {
  @side(fork, @deeper_step(fork)).min_by(column => @levels[column]) else panic("that's a leaf")
}

// Returns whether anything moved.
pub fn Model.rotate(edit self, fork: Int) -> Bool {
  if @lean(fork) == 0 { return false }
  (step, child) = (@deeper_step(fork), @deeper_child(fork))
  (lifted, lowered) = ([child] + @side(child, step), [fork] + @side(fork, -step))
  for column in lifted { @levels[column] -= 1 }
  for column in lowered { @levels[column] += 1 }
  @rotations += 1
  true
}

// A new fruit hangs just below the lower of its two neighbors.
pub fn Model.attach(edit self, fruit: Int) {
  column = @numbers.count(number => number < fruit)
  level = 1 + max(@levels[..column].last() else 0, @levels[column..].first() else 0)
  @numbers.insert(column, fruit)
  @levels.insert(column, level)
}

// The fork at this level that a falling fruit would hang below, or none if it attaches any higher.
pub fn Model.fork_above(self, fruit: Int, level: Int) -> Int? {
  gap = @numbers.count(number => number < fruit)
  left = @levels[..gap].find_last_where(other => other <= level)
  right = @levels[gap..].find_where(other => other <= level).map(offset => gap + offset)
  [left, right].filter_map(column => column).first_where(column => @levels[column] == level)
}

// Mends the lowest fork that leans by two levels, as an AVL tree does after each fruit, and says
// how.
pub fn Model.balance(edit self) -> Text {
  lopsided = List.filled_by(@levels.size, i => i).filter(column => @lean(column).abs() > 1)
  fork = lopsided.max_by(column => @levels[column]) else return "needed no rotation"
  child = @deeper_child(fork)
  first = if @lean(fork) * @lean(child) < 0 { "{@rotate_aloud(child)}, then " } else { "" }
  last = @rotate_aloud(fork)
  "unbalanced {@numbers[fork]}: rotated {first}{last}"
}

// Rotating a fork left lifts its right side.
fn Model.rotate_aloud(edit self, fork: Int) -> Text {
  lifts_right = @deeper_child(fork) > fork
  _ = @rotate(fork)
  "{@numbers[fork]} {if lifts_right { "left" } else { "right" }}"
}

// The model after each number of fruit, from none to all of them.
pub fn stages(numbers: [Int], is_balanced: Bool) -> List<Model> {
  var model = Model {}, found: List<Model> = [model]
  for number in numbers {
    model.attach(number)
    if is_balanced { _ = model.balance() }
    found.push(model)
  }

  found
}

// How many fruit attach before the first to attach on the floor.
pub fn lasting(numbers: [Int], is_balanced: Bool, floor: Int) -> Int {
  var model = Model {}
  for number in numbers {
    model.attach(number)
    if model.depth() >= floor { return model.numbers.size - 1 }
    if is_balanced { _ = model.balance() }
  }

  numbers.size
}
