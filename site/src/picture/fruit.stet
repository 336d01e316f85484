// One numbered fruit. Its color ripens from plum to lime as its number grows, so that a tree that's
// in order looks it.
import ../rules/ripeness { ripeness }
import ./layout { Point }

// The shapes here are drawn at this radius, and then scaled.
const drawn_radius = 20.0

pub fn hue(number: Int, all_numbers: [Int]) -> Int {
  (295 + ripeness(number, all_numbers) * 2) % 360
}

pub fn placement(at: Point, radius: F64) -> Text {
  "translate({at.x.to_fixed(1)} {at.y.to_fixed(1)}) scale({(radius / drawn_radius).to_fixed(3)})"
}

// The fruit turns by `spin` degrees, while its number stays upright.
pub view Fruit(number: Int, all_numbers: [Int], at: Point, radius: F64, spin: F64 = 0.0) {
  live color = hue(number, all_numbers)

  <g class="fruit" transform={placement(at, radius)}>
    <g transform="rotate({spin.to_fixed(0)})">
      <path class="leaf" d="M 0 -18 q 3 -13 16 -10 q -3 12 -16 10"/>
    </g>
    <circle class="skin" r={drawn_radius} fill="oklch(0.68 0.17 {@color})"/>
    <circle cx="-1.2" cy="-1.6" r="18" fill="oklch(0.81 0.15 {@color})"/>
    <path class="shine" d="M -14.5 -7 a 16 16 0 0 1 8 -8"/>
    // Three digits are narrowed to fit, since smaller type couldn't be read on a phone.
    <text y="6.8" textLength={if number > 99 { "30" }} lengthAdjust="spacingAndGlyphs">
      "{number}"
    </text>
  </g>
}
