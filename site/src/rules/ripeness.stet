// How ripe a fruit is, which gives it its color and its note.
const ripest = 99

// Up to 99, a number is its own ripeness. If any of its game's numbers is higher, they're all
// spread evenly over that range.
pub fn ripeness(number: Int, all_numbers: [Int]) -> Int {
  if all_numbers.all(other => other <= ripest) { return number }
  ripest * all_numbers.count(other => other < number) / (all_numbers.size - 1)
}
