// The lemmas behind the claims in ../motion.stet.
part of motion

// A cabin gets to each corner of the track just as the leg before it ends.
proof fn reaches_corner(motion: Motion, index: Size) {
  require index <= motion.legs.size

  claim motion.age_at(motion.track.corner(index).place)
    == if index == 0 { 0 } else { motion.legs[index - 1].ends_at() }

  if index == 0 {
    on_the_rail_for_its_duration(motion, -1)
  } else {
    leg = motion.legs[index - 1]
    on_leg(motion, index - 1, leg.ends_at())
    short_of_the_end(leg, leg.ends_at() - 1)
  }
}

proof fn near_the_formula(leg: Leg, from: Point, to: Point, time: Elapsed) {
  require leg.joins(from, to) and time <= leg.duration

  spec gone = leg.covered(leg.begins_at + time)
  spec ideal = 2 * leg.duration * from.speed * time + (to.speed - from.speed) * time * time
  claim 2000 * leg.duration * gone <= ideal < 2000 * leg.duration * (gone + 8)

  progress = leg.progress(time)
  whole = (from.speed + to.speed) * leg.duration
  prove progress * leg.duration <= ideal < (progress + 1) * leg.duration
  share_of_length(leg.length, whole, progress, gone)
}

// Rounding a leg's duration up adds less than 6 mm to the whole that its progress is a share of.
proof fn share_of_length(length: Int, whole: Int, progress: Int, gone: Int) {
  require 0 <= progress <= whole and whole > 0 and whole - 12_000 < 2000 * length <= whole
  require gone * whole <= length * progress < (gone + 1) * whole

  claim 2000 * gone <= progress < 2000 * (gone + 8)
}

proof fn short_of_the_end(leg: Leg, age: Age) {
  require leg.length > 0 and age < leg.ends_at()

  claim leg.covered(age) < leg.length

  if age > leg.begins_at {
    time = age - leg.begins_at
    prove time * (2 * leg.duration - time) < leg.duration * leg.duration
    prove time * time < leg.duration * leg.duration
    prove leg.progress(time) < (leg.from_speed + leg.to_speed) * leg.duration
  }
}

// While a cabin is on a leg, the legs before it are all behind it, and those after it all ahead.
proof fn on_leg(motion: Motion, index: Size, age: Age) {
  require index < motion.legs.size
  require motion.legs[index].begins_at <= age <= motion.legs[index].ends_at()

  claim motion.place_at(age) == motion.track.corner(index).place + motion.legs[index].covered(age)

  legs_in_order(motion, index, motion.legs.size - 1)
  first_legs_covered(motion, index, age, motion.legs.size)
}

proof fn first_legs_covered(motion: Motion, index: Size, age: Age, count: Size) {
  require index < motion.legs.size and count <= motion.legs.size
  require motion.legs[index].begins_at <= age <= motion.legs[index].ends_at()

  claim motion.legs[..count].sum(leg => Int(leg.covered(age)))
    == if count <= index {
      motion.track.corner(count).place
    } else {
      motion.track.corner(index).place + motion.legs[index].covered(age)
    }

  if count > 0 {
    first_legs_covered(motion, index, age, count - 1)
    legs_in_order(motion, min(index, count - 1), max(index, count - 1))
  }
}

proof fn legs_in_order(motion: Motion, earlier: Size, later: Size) {
  require earlier <= later < motion.legs.size

  claim earlier == later or motion.legs[earlier].ends_at() <= motion.legs[later].begins_at

  if earlier < later { legs_in_order(motion, earlier, later - 1) }
}

proof fn rail_never_rolls_back(motion: Motion, earlier: Age, later: Age) {
  require earlier <= later

  claim motion.on_rail(earlier) <= motion.on_rail(later)

  prove every leg in motion.legs { leg.covered(earlier) <= leg.covered(later) } by {
    leg_never_rolls_back(leg, earlier, later)
  }
}

proof fn leg_never_rolls_back(leg: Leg, earlier: Age, later: Age) {
  require earlier <= later

  claim leg.covered(earlier) <= leg.covered(later)

  if leg.begins_at < earlier and later < leg.begins_at + leg.duration {
    progress_grows(leg, earlier - leg.begins_at, later - leg.begins_at)
  }
}

proof fn progress_grows(leg: Leg, earlier: Elapsed, later: Elapsed) {
  require earlier <= later <= leg.duration

  claim leg.progress(earlier) <= leg.progress(later)

  prove earlier * (2 * leg.duration - earlier) <= later * (2 * leg.duration - later)
  prove earlier * earlier <= later * later
}
