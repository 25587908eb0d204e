import ../design { Design }
import ../growth/zoning { sites_of }
import ../rules/network { Network }
import ../rules/town { Town }
import ../tests/helpers/designs { choice }
import ../tests/helpers/shapes { street }

// The town that the page makes among these roads.
pub fn town_among(roads: [Road], design: Design = Design {}) -> Town {
  Town(Network(roads), sites_of(roads, roads, design), Map(), design.seed)
}

// Three blocks in a row, of which the last is too thin to build on.
pub const terrace = street("North", [(100, 100), (160, 100), (220, 100), (236, 100), (236, 170)])
  + street("South", [(236, 170), (220, 170), (160, 170), (100, 170), (100, 100)])
  + street("First", [(160, 100), (160, 170)])
  + street("Second", [(220, 100), (220, 170)])

// A block with a sharp bend that juts into it, and whose tip is at (200, 160).
pub const notched = street("Round", [
  (100, 100), (300, 100), (300, 200), (212, 200), (200, 160), (188, 200), (100, 200), (100, 100),
])

// A yard at (485, 115), which is pinched off from a field.
pub const pinched = street(
  "Round",
  [(100, 100), (500, 100), (500, 130), (470, 130), (470, 104), (400, 104), (400, 400), (100, 400)]
    + [(100, 100)],
)

pub fn number_at(town: Town, x: Int, y: Int) -> Int? {
  Layout(town.network.roads, town.blocks).block_at(Spot { x: 100 * x, y: 100 * y })
}

test "a place is in the block round it, and in none if it's paved or outside the town" {
  town = town_among(terrace)
  for (x, y) in [(105, 105), (155, 130), (165, 130), (228, 130)] {
    block = number_at(town, x, y) else panic("it's in a block")
    expect polygon.contains(town.blocks[block].outline, Point { x: F64(x), y: F64(y) })
  }

  for (x, y) in [(156, 130), (160, 130), (164, 130), (95, 130), (600, 600)] {
    expect number_at(town, x, y) is none
  }
}

test "the ground between a round kerb and a square corner belongs to the block" {
  town = town_among(notched, design: Design { block_size: 72 })
  expect town.blocks is [block]
    and not polygon.contains(block.outline, Point { x: 200.0, y: 153.0 })
  expect number_at(town, 200, 153) == 0 and number_at(town, 200, 157) is none
}

test "each piece of pinched ground is a block of its own" {
  town = town_among(pinched)
  expect [number_at(town, 485, 115), number_at(town, 200, 200)].filter_map(it => it).sorted()
    == [0, 1]
}

test "the newest choice in a block wins, and one that's in no block counts for nothing" {
  town = town_among(terrace)
  wishes = Layout(town.network.roads, town.blocks).wishes([
    choice(:park, 110, 110),
    choice(:houses, 170, 110),
    choice(:houses, 150, 160),
    choice(:park, 210, 160),
    choice(:park, 157, 130),
    choice(:park, 600, 600),
  ])

  (some(west), some(middle)) =
    (number_at(town, 130, 130), number_at(town, 190, 130)) else panic("they're blocks")
  expect wishes.size == 2 and wishes.get(west) == :houses and wishes.get(middle) == :park
}
