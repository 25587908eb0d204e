import ../design { Design }
import ../geometry/point { Point }
import ../geometry/polygon
import ../growth/plan { grow }
import ../growth/zoning { sites_of }
import ../rules/network { Network }
import ../rules/town { Town }
import ../tests/audit/audit
import ../tests/helpers/designs { choice, choosing, harbour_town }
import ../tests/helpers/shapes { street }
import ../tests/helpers/svg { centres_of_discs, lines_in }

test "a block is coloured right up to the kerb of a bend that juts into it, however sharp" {
  (half_base, kind) = (each(12, 20, 40, 80), each(Kind.side_street, Kind.avenue))
  bend: List<(Int, Int)> = [(200 + half_base, 200), (200, 160), (200 - half_base, 200)]
  stops = [(100, 100), (300, 100), (300, 200)] + bend + [(100, 200), (100, 100)]
  roads = street("Round", stops, kind: kind)

  // With the smaller blocks, it's large enough to be a common.
  design = Design { block_size: each(72, 36) }
  town = Town(Network(roads), sites_of(roads, roads, design), Map(), 1)
  expect town.blocks is [block] and (block.use is :built(_)) == (design.block_size == 72)

  layers = draw(Plan { town, labels: Map(), bridges: Map() }, Terrain(design), 1).layers
  expect audit.bare_paper(town.blocks, roads, layers) == []
}

// The middle of each tree, park, lot and house, and how it's drawn.
fn marks_of(drawing: Drawing) -> List<(Point, Text)> {
  drawing.layers
    .filter(it => it.ink is :tree | :park | :lot | :house | :pale_house | :dark_house)
    .flat_map(layer => {
      parts = layer.path.split('M').list()[1..].map(it => "{layer.ink.name} {it}")
      middles = if layer.ink == :tree {
        centres_of_discs(layer.path)
      } else {
        lines_in(layer.path).map(it => polygon.centre(it))
      }

      List.filled_by(parts.size, i => (middles[i], copy parts[i]))
    })
}

test "a choice changes no house or tree outside its block, and none in a block that's as chosen" {
  set_time_limit(2m)
  design = harbour_town
  terrain = Terrain(design)
  before = draw(grow(design, terrain), terrain, design.seed)
  idle = [choice(:park, 350, 390), choice(:houses, 960, 655)]
  expect draw(grow(choosing(design, idle), terrain), terrain, design.seed) == before

  plan = grow(choosing(design, [choice(:park, 520, 635), choice(:houses, 365, 574)]), terrain)
  after = draw(plan, terrain, design.seed)
  changed = plan.replaced.values()
  [outside_before, outside_after] = [before, after].map(drawing => {
    marks_of(drawing).filter(it => not changed.any(block => polygon.contains(block.outline, it.0)))
  }) else panic("there are two")

  expect changed.size == 2 and outside_before.size > 3400 and outside_after == outside_before
  expect after.captions == before.captions
}
