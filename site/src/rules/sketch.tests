import ./tree { Tree }

// Writes a tree on one line, as "(1 2 3)" for a 2 that holds a 1 and a 3. A dot is a bare side.
pub fn sketch(branch: Tree) -> Text {
  match branch {
    :bare => "."
    :fork(:bare, number, :bare) => "{number}"
    :fork(left, number, right) => "({sketch(left)} {number} {sketch(right)})"
  }
}
