// When a cabin's doors move, and how long people have to board it.
import ./models { Doorway }
import ./motion { Age, Motion, NearAge, on_the_rail_for_its_duration }
import ./track { Place }

pub const shortest_platform = 2000
pub const door_spacing = 500
pub const quickest_doors = 1000
pub const slowest_doors = 6000

// How long the doors take to open, or to close.
pub type Travel = Int where quickest_doors <= it <= slowest_doors

// The doors start each movement as the middle of the cabin reaches its place.
pub data Doors { open_at: Place, close_at: Place, travel: Travel }
  where open_at + door_spacing <= close_at

pub data Platform { start: Place, end: Place } where start + shortest_platform <= end

// The ages from `from` until just before `to`. There are none if `to` isn't the later.
pub data Period { from: Age, to: Age }

pub fn Period.has(self, age: Age) -> Bool { @from <= age < @to }

pub fn Period.duration(self) -> Int {
  claim result >= 0 and (result == 0) == (@to <= @from)
  claim if result > 0 { @from + result == @to }

  max(@to - @from, 0)
}

// `opens` and `closes` are when those movements start, and `beside` is while the whole doorway is
// beside the platform.
pub data Timing { opens: NearAge, closes: NearAge, travel: Travel, beside: Period }

// These say what the words mean, from nothing but where the cabin is.
pub spec fn is_fully_open(motion: Motion, doors: Doors, age: Age) -> Bool {
  age >= 0
    and motion.place_at(age - doors.travel) >= doors.open_at
    and motion.place_at(age) < doors.close_at
}

pub spec fn is_beside(motion: Motion, platform: Platform, doorway: Doorway, age: Age) -> Bool {
  middle = motion.place_at(age)
  2 * platform.start <= 2 * middle - doorway and 2 * middle + doorway <= 2 * platform.end
}

// From when the doors start to open until they've finished closing. That takes their whole time,
// or as long as they've been opening if that's less.
pub spec fn is_ajar(motion: Motion, doors: Doors, age: Age) -> Bool {
  (opens, closes) = (motion.age_at(doors.open_at), motion.age_at(doors.close_at))
  opens <= age < closes + min(doors.travel, closes - opens)
}

pub fn Timing.new(motion: Motion, doors: Doors, platform: Platform, doorway: Doorway) -> Timing {
  // A moment counts for boarding just when the doors are fully open beside the platform.
  claim every age: Age {
    result.boarding().has(age)
      == (is_fully_open(motion, doors, age) and is_beside(motion, platform, doorway, age))
  }

  claim every age: Age {
    result.beside.has(age) == is_beside(motion, platform, doorway, age)
  }

  claim every age: Age {
    (result.opens <= age < result.shut()) == is_ajar(motion, doors, age)
  }

  // The doors aren't drawn open at any other time.
  claim every age: Age {
    if result.opening(age) > 0 { is_ajar(motion, doors, age) }
  }

  proof on_the_rail_for_its_duration(motion, -1)
  half = doorway.ceil_div(2)
  Timing {
    opens: motion.age_at(doors.open_at),
    closes: motion.age_at(doors.close_at),
    travel: doors.travel,
    beside: Period {
      from: motion.age_at(platform.start + half),
      to: motion.age_at(platform.end - half + 1),
    },
  }
}

// How far open the doors are, from 0 when they're shut to `travel`. If they're told to close before
// they've finished opening, they turn back from where they are.
pub fn Timing.opening(self, age: Age) -> Int {
  claim 0 <= result <= @travel

  opened = (min(age, @closes) - @opens).clamp(0, @travel)
  max(opened - max(age - @closes, 0), 0)
}

pub fn Timing.fully_open(self) -> Period { Period { from: @opens + @travel, to: @closes } }

// When the doors have finished closing.
pub fn Timing.shut(self) -> Age { @closes + (@closes - @opens).clamp(0, @travel) }

pub fn Timing.boarding(self) -> Period {
  // Nobody is ever counted as boarding through a moving door, or from beyond the platform.
  claim every age: Age {
    if result.has(age) { @opening(age) == @travel and @beside.has(age) }
  }

  claim never panics

  open = @fully_open()
  Period { from: max(open.from, @beside.from), to: min(open.to, @beside.to) }
}

pub fn Timing.opens_early(self) -> Bool { @opens < @beside.from }
pub fn Timing.shuts_late(self) -> Bool { @shut() > @beside.to }

// With neither warning, the doors are never even ajar away from the platform.
pub proof fn no_open_door_goes_unreported(timing: Timing, age: Age) {
  require not timing.opens_early() and not timing.shuts_late()

  claim if timing.opening(age) > 0 { timing.beside.has(age) }
}
