// Designs to start from. The first three pass every check, and the last two are there to be mended.
import ./boarding { Doors, Platform }
import ./design { Design }
import ./geometry { Layout }
import ./track { Place, Point, RailLength, Speed, Track, usual_rail }

pub table Example | title: Str                 | summary: Str {
  everyday        | "Everyday"                 | "One steady creep past the whole platform"
  rush_hour       | "Rush hour"                | "Quicker round the bend, so more cabins fit"
  step_free       | "Step-free"                | "Large cabins that almost stop for wheelchairs"
  pinched_bend    | "Puzzle: the pinched bend" | "There's room on the straights, but the corners meet"
  late_doors      | "Puzzle: the late doors"   | "A long, slow platform, and hardly time to board"
}

pub fn track_through(
  cable: Int,
  points: [(Place, Speed)],
  length: RailLength = usual_rail,
) -> Track {
  Track(cable, points.map(((place, speed)) => Point { place, speed }), length: length)
}

fn everyday() -> Design {
  Design {
    track: track_through(5000, [(12_000, 400), (32_000, 400)]),
    doors: Doors { open_at: 14_000, close_at: 29_000, travel: 3000 },
    platform: Platform { start: 13_000, end: 31_000 },
    layout: Layout { radius: 3000, model: :medium },
    interval: 10_000,
    clearance: 500,
    boarding_needed: 25_000,
  }
}

pub fn Example.design(self) -> Design {
  match self {
    :everyday => everyday()
    :rush_hour => Design {
      ..everyday(),
      track: track_through(6000, [
        (12_500, 390), (15_000, 390), (17_000, 490), (27_000, 490), (29_000, 390), (31_500, 390),
      ]),
      doors: Doors { open_at: 13_500, close_at: 29_200, travel: 3000 },
      interval: 7500,
    }
    :step_free => Design {
      track: track_through(4000, [
        (7000, 200), (13_000, 200), (16_000, 450), (28_000, 450), (31_000, 200), (37_000, 200),
      ]),
      doors: Doors { open_at: 7800, close_at: 35_400, travel: 4000 },
      platform: Platform { start: 7000, end: 37_000 },
      layout: Layout { radius: 3500, model: :large },
      interval: 18_000,
      clearance: 500,
      boarding_needed: 80_000,
    }
    :pinched_bend => Design {
      ..everyday(),
      track: track_through(5000, [(12_000, 350), (17_000, 350), (27_000, 350), (32_000, 350)]),
      interval: 8000,
    }
    :late_doors => Design {
      ..everyday(),
      doors: Doors { open_at: 25_000, close_at: 31_000, travel: 5000 },
    }
  }
}

pub const designs: List<Design> = Example.all.map(example => example.design())
