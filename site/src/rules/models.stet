// The stock cabins, and the planner's own.

pub const fewest_seats = 2
pub const most_seats = 35
pub const shortest_cabin = 1200
pub const longest_cabin = 4000
pub const narrowest_cabin = 1200
pub const widest_cabin = 3500
pub const narrowest_doorway = 600
pub const widest_doorway = 2500

// A cabin is at least this much longer than its doorway.
pub const door_frame = 200

// Sizes are in whole centimeters.
pub const size_step = 10

pub type Seats = Int where fewest_seats <= it <= most_seats
pub type Length = Int where shortest_cabin <= it <= longest_cabin and it % size_step == 0
pub type Width = Int where narrowest_cabin <= it <= widest_cabin and it % size_step == 0
pub type Doorway = Int where narrowest_doorway <= it <= widest_doorway and it % size_step == 0

// A cabin's length is along the rail. Its doorway is in the middle of its outer side.
pub data Body { seats: Seats, length: Length, width: Width, doorway: Doorway }
  where doorway + door_frame <= length

pub type Model = small | medium | large | own(Body)

pub const stock: List<Model> = [:small, :medium, :large]

pub fn Model.body(self) -> Body {
  match self {
    :small => Body { seats: 6, length: 1700, width: 1700, doorway: 800 }
    :medium => Body { seats: 10, length: 2100, width: 2000, doorway: 1000 }
    :large => Body { seats: 15, length: 2700, width: 2300, doorway: 1400 }
    :own(body) => body
  }
}
