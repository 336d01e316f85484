import ./model { Model }
import ./tree { Tree }

// Writes a tree on one line, as "(1 2 3)" for a 2 that holds a 1 and a 3. A dot is a bare side.
pub fn sketch(branch: Tree) -> Text {
  match branch {
    :bare => "."
    :fork(:bare, number, :bare) => "{number}"
    :fork(left, number, right) => "({sketch(left)} {number} {sketch(right)})"
  }
}

// What a player sees of a tree, to set beside the model.
pub fn seen(branch: Tree, rotations: Int = 0) -> Model {
  :fork(left, number, right) = branch else return Model { rotations }
  (before, after) = (seen(left), seen(right))
  Model {
    numbers: before.numbers + [number] + after.numbers,
    levels: (before.levels + [0] + after.levels).map(level => level + 1),
    rotations,
  }
}
