// The stock cabins, and the planner's own.

pub const fewest_seats = 2
pub const most_seats = 35
pub const shortest_cabin = 1200
pub const longest_cabin = 4000
pub const narrowest_cabin = 1200
pub const widest_cabin = 3500
pub const narrowest_doorway = 600
pub const widest_doorway = 2500

// A cabin is at least this much longer than its doorway.
pub const door_frame = 200

// Sizes are in whole centimeters.
pub const size_step = 10

pub type Seats = Int where fewest_seats <= it <= most_seats
pub type Length = Int where shortest_cabin <= it <= longest_cabin and it % size_step == 0
pub type Width = Int where narrowest_cabin <= it <= widest_cabin and it % size_step == 0
pub type Doorway = Int where narrowest_doorway <= it <= widest_doorway and it % size_step == 0

// A cabin's length is along the rail. Its doorway is in the middle of its outer side.
pub data Body { seats: Seats, length: Length, width: Width, doorway: Doorway }
  where doorway + door_frame <= length

pub type Model = small | medium | large | own(Body)

pub const stock: List<Model> = [:small, :medium, :large]

pub fn Model.body(self) -> Body {
  match self {
    :small => Body { seats: 6, length: 1700, width: 1700, doorway: 800 }
    :medium => Body { seats: 10, length: 2100, width: 2000, doorway: 1000 }
    :large => Body { seats: 15, length: 2700, width: 2300, doorway: 1400 }
    :own(body) => body
  }
}

pub type Figure = seats | length | width | doorway

pub fn Body.figure(self, figure: Figure) -> Int {
  match figure {
    :seats => @seats
    :length => @length
    :width => @width
    :doorway => @doorway
  }
}

// Whether a figure could have this amount, with the others as they are.
spec fn Body.allows(self, figure: Figure, amount: Int) -> Bool {
  match figure {
    :seats => 2 <= amount <= 35
    :length => 1200 <= amount <= 4000 and @doorway <= amount - 200
    :width => 1200 <= amount <= 3500
    :doorway => 600 <= amount <= 2500 and amount <= @length - 200
  }
}

// Takes a figure as near to an amount as it can go.
pub fn Body.set(edit self, figure: Figure, wanted: Int) {
  require figure == :seats or wanted % size_step == 0

  claim never panics
  claim every other: Figure {
    other == figure or @figure(other) == (old self).figure(other)
  }

  claim @allows(figure, @figure(figure))
  claim every amount: Int {
    if @allows(figure, amount) { (@figure(figure) - wanted).abs() <= (amount - wanted).abs() }
  }

  match figure {
    :seats => @seats = wanted.clamp(fewest_seats, most_seats)
    :length => @length = wanted.clamp(max(shortest_cabin, @doorway + door_frame), longest_cabin)
    :width => @width = wanted.clamp(narrowest_cabin, widest_cabin)
    :doorway =>
      @doorway = wanted.clamp(narrowest_doorway, min(widest_doorway, @length - door_frame))
  }
}
