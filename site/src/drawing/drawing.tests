import ../audit
import ../design { Design }
import ../growth/zoning { sites_of }
import ../helpers { street }
import ../rules/network { Network }
import ../rules/town { Town }

test "a block is coloured right up to the kerb of a bend that juts into it, however sharp" {
  (half_base, kind) = (each(12, 20, 40, 80), each(Kind.side_street, Kind.avenue))
  bend: List<(Int, Int)> = [(200 + half_base, 200), (200, 160), (200 - half_base, 200)]
  stops = [(100, 100), (300, 100), (300, 200)] + bend + [(100, 200), (100, 100)]
  roads = street("Round", stops, kind: kind)

  // With the smaller blocks, it's large enough to be a common.
  design = Design { block_size: each(72, 36) }
  town = Town(Network(roads), sites_of(roads, roads, design), Map(), 1)
  expect town.blocks is [block] and (block.use is :built(_)) == (design.block_size == 72)

  layers = draw(Plan { town, labels: Map(), bridges: Map() }, Terrain(design), 1).layers
  expect audit.bare_paper(town.blocks, roads, layers) == []
}
