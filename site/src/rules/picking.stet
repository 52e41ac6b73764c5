// Which handle a press means, where it could mean several.
import ./design { Handle }

// Spots on the screen count in parts of a pixel. A browser lays things out in 64ths, so this can
// tell just when a press is halfway between two of them.
const parts = 128.0
const furthest = 1_000_000_000

type Coordinate = Int where -furthest <= it <= furthest

// The entrance is on the left.
pub data ScreenSpot { x: Coordinate, y: Coordinate }
pub data Target { handle: Handle, middle: ScreenSpot }

pub fn ScreenSpot.at_pixel(x: F64, y: F64) -> ScreenSpot {
  ScreenSpot {
    x: (x * parts).round().to_int_clamped(-furthest, furthest),
    y: (y * parts).round().to_int_clamped(-furthest, furthest),
  }
}

fn squared_distance(a: ScreenSpot, b: ScreenSpot) -> Int {
  (a.x - b.x) * (a.x - b.x) + (a.y - b.y) * (a.y - b.y)
}

pub fn nearest(targets: [Target], press: ScreenSpot) -> Target? {
  claim (result is none) == targets.is_empty()
  claim if result is some(taken) {
    targets.has(taken) and every other in targets {
      (own, others) = (squared_distance(taken.middle, press), squared_distance(other.middle, press))
      own < others or (own == others and taken.middle.x <= other.middle.x)
    }
  }

  // However near the others are, a press on a handle's middle doesn't take one that's elsewhere.
  claim every target in targets {
    if target.middle == press { result is some(taken) and taken.middle == press }
  }

  targets.min_by(target => (squared_distance(target.middle, press), target.middle.x))
}
