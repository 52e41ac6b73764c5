// The preview's cabins, riding along the curve. Each number is told how much room it has, and the
// style sheet, which knows the lane's width, leaves it out if that's too little.
import ../editor
import ../playback
import ./scales { x_of, y_of }

// The coordinates are percentages of the lane.
data LaneSpot { x: F64, y: F64 }
data Bead { key number: Int, rank: Int, spot: LaneSpot }

// A number's height, and how far below the curve a handle can be and still cover it. Both are
// percentages of the lowest that the lane gets, which is 11rem.
const number_height = 10.5
const number_reach = 20.0

// With less room than this, a number wouldn't fit in the widest lane. Hundreds of those would slow
// each frame.
const least_room = 1.4

// Even numbers come before odd ones, multiples of 4 before those, and so on. So those that are
// shown are evenly spread, and don't take turns as the cabins move.
fn rank_of(number: Int) -> Int { number & -number }

// How far it is across to the nearest handle that could cover a number, or to the nearest number
// that it has to give way to.
fn room_of(bead: Bead, beads: [Bead], handles: [LaneSpot]) -> F64 {
  var room = 100.0
  for other in beads {
    comes_first = other.rank > bead.rank or (other.rank == bead.rank and other.number < bead.number)
    if comes_first and (other.spot.y - bead.spot.y).abs() < number_height {
      room = min(room, (other.spot.x - bead.spot.x).abs())
    }
  }

  for handle in handles {
    if 0.0 < handle.y - bead.spot.y < number_reach {
      room = min(room, (handle.x - bead.spot.x).abs())
    }
  }

  room.round_to(2)
}

fn spot_at(place: Int) -> LaneSpot {
  LaneSpot { x: x_of(place, editor.rail_length), y: y_of(editor.design.track.speed_at(place)) }
}

pub view Beads() {
  live design = editor.design
  live handles = @design.track_handles().filter_map(handle => @design.place_of(handle)).map(spot_at)
  live beads = playback.stream.inside(editor.report.motion).map(cabin => Bead {
    number: cabin.number,
    rank: rank_of(cabin.number),
    spot: spot_at(cabin.place),
  })

  <div class="beads" aria-hidden="true" style.--digits={"{@beads.last()?.number else 0}".size}>
    for bead in @beads {
      room = room_of(bead, @beads, @handles)
      <span
        class="bead paint-{bead.number % 5}"
        style.left="{bead.spot.x}%"
        style.top="{bead.spot.y}%"
      >
        if room >= least_room {
          <span class="number" style.--room="{room}cqw">{bead.number}</span>
        }
      </span>
    }
  </div>
}
