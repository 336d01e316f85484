// A few leaves, shaken loose by a rotation.
import ./fruit { placement }
import ./layout { Point }

// The leaves scatter once, from wherever `at` was when this appeared.
pub view Rustle(at: Point?, radius: F64) {
  var origin = at

  center = @origin else return

  <g transform={placement(center, radius)}>
    for degrees in 20..380 by 45 {
      <g transform="rotate({degrees})"><path d="M 0 0 q 3 -11 14 -9 q -3 10 -14 9"/></g>
    }
  </g>
}
