// How ripe a fruit is, which gives it its color and its note.
const ripest = 99

// Up to 99, a number is its own ripeness. A crop that goes higher is spread evenly over that range.
pub fn ripeness(number: Int, crop: [Int]) -> Int {
  if crop.all(other => other <= ripest) { return number }
  ripest * crop.count(other => other < number) / (crop.size - 1)
}
