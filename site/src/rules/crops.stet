// The orders in which numbers can fall.
import random

// The floor is at the seventh level. The six above it have room for 63 numbers, so a crop of 64
// always ends with a branch on the floor.
pub const floor = 7
const crop_size = 64

pub table Crop | title: Str | description: Str {
  mixed        | "Mixed"    | "Numbers in any order."
  climbing     | "Climbing" | "Always larger, so the tree leans right."
  zigzag       | "Zigzag"   | "Low, high, low, high. All kinks."
}

// Different numbers from 1 to 99, in the order that they fall.
pub fn Crop.numbers(self, seed: Int) -> List<Int> {
  var generator = random.new(seed)
  picked = generator.sample(List.filled_by(99, i => i + 1), crop_size)
  match self {
    :mixed => picked
    :climbing => picked.sorted()
    :zigzag => from_both_ends(picked.sorted())
  }
}

fn from_both_ends(numbers: [Int]) -> List<Int> {
  last = numbers.size - 1
  List.filled_by(numbers.size, i => numbers[if i % 2 == 0 { i / 2 } else { last - i / 2 }])
}
