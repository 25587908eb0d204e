// Designs to start from.
import random { Rng }
import ./design { Degrees, Design, Marker, Pattern, Place, Reach }
import ./geometry/point { Point, full_turn, heading, point }
import ./rules/sheet

pub table Sample | title: Str {
  harbour        | "Harbour town"
  meander        | "River bend"
  circuses       | "Three circuses"
  villages       | "Villages"
}

pub fn Sample.design(self) -> Design {
  match self {
    :harbour => Design {
      markers: [
        marker(:circle, 350, 390, 270, 15),
        marker(:grid, 930, 260, 200, 338),
        marker(:grid, 930, 580, 160, 20),
        marker(:grid, 570, 620, 90, 0),
      ],
      shore: course([(10, 640), (230, 730), (480, 700), (700, 770), (950, 740), (1190, 830)]),
      river: course([(560, 10), (690, 190), (650, 400), (720, 590), (680, 860)]),
      seed: 7,
    }
    :meander => Design {
      markers: [
        marker(:circle, 600, 400, 200, 30),
        marker(:grid, 200, 520, 190, 25),
        marker(:grid, 1010, 480, 190, 340),
        marker(:grid, 600, 800, 150, 0),
      ],
      river: course([
        (10, 200), (290, 210), (400, 520), (610, 650), (810, 490), (900, 200), (1190, 130),
      ]),
      river_width: 48,
      bridges: 6,
      crookedness: 35,
      seed: 12,
    }
    :circuses => Design {
      markers: [
        marker(:circle, 270, 560, 230, 40),
        marker(:circle, 590, 320, 250, 23),
        marker(:circle, 920, 520, 260, 31),
        marker(:grid, 570, 700, 130, 0),
      ],
      block_size: 44,
      crookedness: 0,
      seed: 3,
    }
    :villages => Design {
      markers: [
        marker(:circle, 240, 230, 130, 10),
        marker(:grid, 740, 200, 100, 30),
        marker(:grid, 330, 680, 110, 345),
        marker(:circle, 880, 600, 120, 40),
      ],
      shore: course([(1060, 890), (1020, 640), (1090, 400), (1000, 190), (1030, 10)]),
      river: course([(10, 440), (300, 470), (560, 390), (800, 420), (1090, 380)]),
      river_width: 26,
      block_size: 42,
      crookedness: 70,
      seed: 21,
    }
  }
}

fn marker(pattern: Pattern, x: Int, y: Int, reach: Reach, angle: Degrees) -> Marker {
  Marker { pattern, at: Place { x, y }, reach, angle }
}

fn course(stops: [(Int, Int)]) -> List<Place> { stops.map(((x, y)) => Place { x, y }) }

const middle = point(600.0, 450.0)

// A design made up from a seed. It always has a circle, and usually a river or a shore.
pub fn surprise(seed: u32) -> Design {
  var rng = random.stream(seed, 7)
  seaward = heading(full_turn * rng.float())
  has_sea = rng.chance(0.6)
  coast = middle + seaward * point(430.0, 300.0)
  shore = if has_sea { winding(coast, -seaward.perpendicular(), edit rng) } else { [] }
  river = if rng.chance(0.8) { winding(middle, seaward, edit rng) } else { [] }

  var markers = List<Marker>()
  first_bearing = full_turn * rng.float()
  count = 3 + rng.below(2)
  for i in 0..count {
    bearing = heading(first_bearing + full_turn * F64(i) / F64(count))
    inland = if has_sea { seaward * -70.0 } else { point(0.0, 0.0) }
    markers.push(Marker {
      pattern: if i == 0 or rng.chance(0.2) { :circle } else { :grid },
      at: Place.near(middle + inland + bearing * point(290.0, 190.0)),
      reach: 160 + rng.below(90),
      angle: rng.below(360),
    })
  }

  Design {
    markers,
    shore,
    river,
    river_width: 30 + rng.below(24),
    crookedness: rng.below(50),
    seed,
  }
}

// A course that wanders across the sheet, through this point and in this general direction.
fn winding(through: Point, forward: Point, edit rng: Rng) -> List<Place> {
  stops = List.filled_by(9, i => {
    through + forward * F64(i - 4) * 190.0 + forward.perpendicular() * (rng.float() - 0.5) * 130.0
  })

  on_sheet = stops.filter(sheet.is_on_sheet).map(Place.near)
  if on_sheet.size < 2 { [] } else { on_sheet }
}
