import ../helpers { circle, grid }

fn grown(design: Design) -> Town { grow(design, Terrain(design)).town }

test "a design with no markers grows nothing" {
  town = grown(Design {})
  expect town.network.roads.is_empty() and town.blocks.is_empty() and town.index.is_empty()
}

test "a grid and a circle grow a town, and the same one each time" {
  design = Design { markers: [grid(450, 450), circle(750, 450)] }
  town = grown(design)
  expect town.lot_count() > 500 and town.park_count() > 0 and town.index.size > 20
  expect town == grown(design)
}
