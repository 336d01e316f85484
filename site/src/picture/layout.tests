import ../rules/balanced { Balanced }
import ../rules/tree { grown_from }

test "each spot knows its level, its parent and its load" {
  expect spots(grown_from([30, 10, 20])) == [
    Spot { number: 10, level: 2, parent: 30, load: 2 },
    Spot { number: 20, level: 3, parent: 10, load: 1 },
    Spot { number: 30, level: 1, parent: none, load: 3 },
  ]
}

expect count_below(grown_from([1, 2, 3]), each(3, 4)) == 0
expect count_below(grown_from([1, 2, 5, 4, 6, 3]), 3) == 3

test "a fruit touches the ground at the floor's level, and not before" {
  grid = Grid { width: 900.0, top: 100.0, ground: 500.0, floor: 7, columns: each(7, 30, 64) }
  expect (grid.y(7) + grid.radius() - 500.0).abs() < 0.001
  expect grid.y(6) + grid.radius() < 450.0
}

test "fruit stays in order, inside the picture and clear of other fruit" {
  count = each(1, 2, 7, 20, 40, 64)
  grid = Grid { width: each(320.0, 1600.0), top: 90.0, ground: 400.0, floor: 7, columns: count }
  beads = grid.beads(Balanced(List.filled_by(count, i => i)).tree)
  for i, bead in beads {
    expect grid.radius() <= bead.at.x <= grid.width - grid.radius()
    for other in beads[..i] {
      expect other.at.x < bead.at.x
      expect (bead.at.x - other.at.x).hypot(bead.at.y - other.at.y) > 2.0 * grid.radius()
    }
  }
}

// The narrowest stage is on a phone that's held sideways, and the lowest is above the Start card.
test "on any stage, each number is on the ground and clear of all the others" {
  expect_clear_numbers(each(190.0, 260.0, 512.0, 900.0), each(1..=64), 99)
}

// Only the demo is drawn above the Start card, and it has two digits at most.
test "numbers of three digits stand clear too, on any stage that a game is played on" {
  expect_clear_numbers(each(240.0, 260.0, 512.0, 900.0), each(1..=64), 100)
}

fn expect_clear_numbers(height: F64, count: Int, largest: Int) {
  for width in 240..1400 by 26 {
    grid = stage_grid(F64(width), height, 7, count, digits_for([1, largest]))

    // Bold digits in a wide font, with a space after them.
    type_size = if grid.number_rows() == 1 { 14.0 } else { 11.0 }
    room = type_size * 0.7 * F64("{largest}".size) + 2.0
    places = List.filled_by(count, column => Point { x: grid.x(column), y: grid.number_y(column) })
    for i, at in places {
      expect grid.ground + type_size < at.y < height
      expect places[..i].all(
        other => at.x - other.x >= room or (at.y - other.y).abs() >= type_size + 2.0
      )
    }
  }
}

test "no fruit hangs in the headroom of any stage, even with its leaf" {
  floor = each(4..=7)
  for height in 150..2000 by 10 {
    grid = stage_grid(1400.0, F64(height), floor, 2, :two)
    expect grid.y(1) - 1.5 * grid.radius() > headroom
  }
}
