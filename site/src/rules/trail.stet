// A cabin's place over time, as a line of straight pieces. Every cabin draws one on every frame, so
// it only has corners where it needs them.
import ./motion { Age, Motion }

// A line has to be within 100 mm of its cabin. It can be so far out between two samples, and so far
// at one that it skips. The rest is left for rounding.
const between_samples = 20
const at_a_sample = 60

pub data Corner { age: Age, place: Int }

// Where the speed changes steadily over a length L, none of n pieces of equal time is as much as
// L / 4n² from the cabin.
fn samples_of(motion: Motion, from: Age, to: Age) -> List<Corner> {
  outline = motion.track.outline()
  var ages: List<Age> = [from], begins = 0
  for i in 1..outline.size {
    ends = motion.age_at(outline[i].place)
    pieces = ((outline[i].place - outline[i - 1].place) / (4 * between_samples)).isqrt() + 1
    for piece in 1..=pieces {
      age = begins + (ends - begins) * piece / pieces
      if from < age < to { ages.push(age) }
    }

    begins = ends
  }

  ages.push(to)
  ages.map(age => Corner { age, place: motion.place_at(age) })
}

// How far a sample is from the straight line between two others.
fn distance(sample: Corner, first: Corner, last: Corner) -> Int {
  on_line = (last.place - first.place) * (sample.age - first.age) / (last.age - first.age)
  (first.place + on_line - sample.place).abs()
}

// The corners after the first sample. A piece that strays too far is cut where it strays most.
fn corners_through(samples: [Corner]) -> List<Corner> {
  (first, last) = (samples[0], samples[samples.size - 1])
  var cut = 0, furthest = at_a_sample
  for i in 1..samples.size - 1 {
    strays_by = distance(samples[i], first, last)
    if strays_by > furthest { (cut, furthest) = (i, strays_by) }
  }

  if cut == 0 { return [last] }
  corners_through(samples[..cut + 1]) + corners_through(samples[cut..])
}

// The line for the part of a journey from one age to another.
pub fn corners(motion: Motion, from: Age, to: Age) -> List<Corner> {
  samples = samples_of(motion, from, to)
  [samples[0]] + corners_through(samples)
}
