// The orchard at dusk. None of this affects the game.
import random

data Speck { x: F64, y: F64, size: F64, turn: F64 }

// The same scattering every time, with about one speck for every `spacing` pixels across.
fn scatter(seed: Int, width: F64, spacing: F64) -> List<Speck> {
  var generator = random.new(seed), specks = List<Speck>()
  for i in 0..(width / spacing + 2.0).to_int_clamped(0, 500) {
    x = (F64(i) + generator.float() - 1.0) * spacing
    specks.push(Speck { x, y: generator.float(), size: generator.float(), turn: generator.float() })
  }

  specks
}

fn hills(width: F64, ground: F64, left: F64, right: F64) -> Text {
  "M 0 {ground - left} C {width * 0.3} {ground - left * 1.9} {width * 0.55} {ground + left * 0.2}"
    + " {width} {ground - right} V {ground} H 0 Z"
}

pub view Backdrop(width: F64, height: F64, ground: F64) {
  for i, star in scatter(1, width, 24.0) key i {
    <circle class="star" cx={star.x} cy={star.y * ground * 0.6} r={0.4 + star.size}/>
  }
  <path class="far-hill" d={hills(width, ground, ground * 0.13, ground * 0.2)}/>
  <path class="near-hill" d={hills(width, ground, ground * 0.04, ground * 0.1)}/>
  for i, tuft in scatter(2, width, 30.0) key i {
    <path class="tuft" d="M {tuft.x} {ground} l -3 -5 m 3 5 v -7 m 0 7 l 4 -5"/>
  }
  <rect class="ground" y={ground} width={width} height={height - ground}/>
}

// The leaves along the top, which the tree hangs from.
pub view Canopy(width: F64) {
  <g class="far-leaves"><Leaves seed={3} width={width} size={1.25}/></g>
  <g class="middle-leaves"><Leaves seed={4} width={width} size={0.95}/></g>
  <g class="near-leaves">
    <Leaves seed={5} width={width} size={0.6}/>
    <rect width={width} height="4"/>
  </g>
}

view Leaves(seed: Int, width: F64, size: F64) {
  for i, leaf in scatter(seed, width, 17.0) key i {
    <path
      d="M 0 -8 C 15 2 12 20 0 30 C -12 20 -15 2 0 -8"
      transform="translate({leaf.x} 0) rotate({leaf.turn * 90.0 - 45.0}) scale({size * (0.7 + leaf.size * 0.5)})"
    />
  }
}
