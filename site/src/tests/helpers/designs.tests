// Ways to write a design briefly, in whole metres, and the designs that several files share.
import random { Rng }
import ../../design { Degrees, Design, Marker, Place, Reach }
import ../../naming/own_names { Anchor, OwnName, OwnNames, Sort, Spelling }
import ../../parks/choices { Choice, Choices, Wish }
import ../../rules/sheet { Spot }
import ../../samples { Sample }
import ./shapes { points }

pub fn places(pairs: [(Int, Int)]) -> List<Place> { points(pairs).map(Place.near) }

pub fn grid(x: Int, y: Int, reach: Reach = 200, angle: Degrees = 0) -> Marker {
  Marker { pattern: :grid, at: Place { x, y }, reach, angle }
}

pub fn circle(x: Int, y: Int, reach: Reach = 200, angle: Degrees = 0) -> Marker {
  Marker { pattern: :circle, at: Place { x, y }, reach, angle }
}

pub fn own(text: Spelling, x: Int, y: Int, sort: Sort) -> OwnName {
  OwnName { text, anchor: Anchor { at: Spot { x: 100 * x, y: 100 * y }, sort } }
}

pub fn named(design: Design, take names: List<OwnName>) -> Design {
  design.with_names(OwnNames { names })
}

pub fn choice(wish: Wish, x: Int, y: Int) -> Choice {
  Choice { at: Spot { x: 100 * x, y: 100 * y }, wish }
}

pub fn choosing(design: Design, take choices: List<Choice>) -> Design {
  design.with_choices(Choices { choices })
}

// Generated designs tend to be small and to sit in a corner, so these fill the sheet with tangles.
pub fn tangle(seed: Int) -> Design {
  var rng = random.new(seed)
  markers = List.filled_by(1 + rng.below(12), _ => Marker {
    pattern: if rng.chance(0.5) { :grid } else { :circle },
    at: anywhere(edit rng),
    reach: 80 + rng.below(1 + rng.below(401)),
    angle: rng.below(8) * 45 + rng.below(2) * rng.below(45),
  })

  Design {
    markers,
    shore: any_course(edit rng),
    river: any_course(edit rng),
    river_width: 24 + rng.below(57),
    bridges: 1 + rng.below(8),
    block_size: 36 + rng.below(37),
    crookedness: rng.below(2) * rng.below(101),
    seed: u32(seed),
  }
}

fn anywhere(edit rng: Rng) -> Place { Place { x: rng.below(1201), y: rng.below(901) } }

fn any_course(edit rng: Rng) -> List<Place> {
  if rng.chance(0.3) { [] } else { List.filled_by(2 + rng.below(6), _ => anywhere(edit rng)) }
}

// Ten markers round the sheet's edge, and one or two in the open ground that they leave.
pub fn ringed(seed: Int) -> Design {
  var rng = random.new(seed)
  edge = [(100, 100), (430, 80), (770, 80), (1100, 100), (1120, 450)]
  ring = edge.flat_map(((x, y)) => [grid(x, y), circle(1200 - x, 900 - y, reach: 190)])
  inner = [
    circle(440 + rng.below(60), 450, reach: 80 + rng.below(50)),
    grid(700 + rng.below(70), 450, reach: 80 + rng.below(30), angle: rng.below(360)),
  ]

  Design {
    ..tangle(seed),
    markers: ring + inner[..1 + rng.below(2)],
    shore: [],
    river: if rng.chance(0.4) { any_course(edit rng) } else { [] },
  }
}

// What a first visit shows. It has 99 streets, 1,700 lots, 9 parks and 4 bridges.
pub const harbour_town = Sample.harbour.design()

// A small town that's quick to grow. The probe starts on its island, which is a park. There's a
// street at (600, 444), and a lot at (632, 450).
pub const roundabout_town = Design { markers: [circle(600, 470, reach: 100)] }

pub const grid_and_circle = Design {
  markers: [grid(400, 450, reach: 120), circle(600, 450, reach: 120)],
}

pub const my_town = Design { name: "Mine", markers: [circle(600, 450, reach: 80)] }

pub const rock_and_roll = Design {
  name: "Rock & <Roll>",
  markers: [circle(600, 450, reach: 120)],
  seed: 99,
}

pub const west_circle = Design { markers: [circle(400, 400, reach: 120)] }

pub const town_beside_river = Design {
  markers: [circle(400, 400, reach: 100), grid(600, 400, reach: 100)],
  river: places([(900, 0), (850, 450), (900, 900)]),
}

pub const two_bridges = Design {
  markers: [grid(430, 300, reach: 130, angle: 20), circle(720, 300, reach: 130)],
  river: places([(560, 0), (600, 900)]),
  bridges: 2,
}

pub const two_banks = Design {
  markers: [grid(430, 450, reach: 110, angle: 20), circle(720, 450, reach: 110)],
  river: places([(560, 0), (600, 900)]),
}
