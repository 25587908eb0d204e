import ../atlas { atlas_of }
import ../design { Design }
import ../geometry/point { Point }
import ../geometry/polygon
import ../growth/zoning { sites_of }
import ../rules/network { Network }
import ../tests/audit/audit
import ../tests/helpers/designs { choice, choosing, harbour_town }
import ../tests/helpers/shapes { street }
import ../tests/helpers/svg { centres_of_discs, lines_in }

test "a block is coloured right up to the kerb of a bend that juts into it, however sharp" {
  (half_base, kind) = (each(12, 20, 40, 80), each(Kind.side_street, Kind.avenue))
  bend: List<(Int, Int)> = [(200 + half_base, 200), (200, 160), (200 - half_base, 200)]
  stops = [(100, 100), (300, 100), (300, 200)] + bend + [(100, 200), (100, 100)]
  roads = street("Round", stops, kind: kind)

  // With the smaller blocks, it's large enough to be a common.
  design = Design { block_size: each(72, 36) }
  town = Town(Network(roads), sites_of(roads, roads, design), Map(), 1)
  expect town.blocks is [block] and (block.use is :built(_)) == (design.block_size == 72)

  plan = Plan { town, labels: Map(), bridges: Map() }
  layers = draw(plan, town, Gazetteer {}, Terrain(design), 1).layers
  expect audit.bare_paper(town.blocks, roads, layers) == []
}

// The middle of each tree, park, lot and house, and how it's drawn.
fn marks_of(drawing: Drawing) -> List<(Point, Text)> {
  drawing.layers
    .filter(it => it.ink is :tree | :park | :lot | :house | :pale_house | :dark_house)
    .flat_map(layer => {
      parts = layer.path.split('M').list()[1..].map(it => "{layer.ink.name} {it}")
      middles = if layer.ink == :tree {
        centres_of_discs(layer.path)
      } else {
        lines_in(layer.path).map(it => polygon.centre(it))
      }

      List.filled_by(parts.size, i => (middles[i], copy parts[i]))
    })
}

test "a choice changes no house or tree outside its block, and none in a block that's as chosen" {
  set_time_limit(2m)
  plain = atlas_of(harbour_town)
  idle = [choice(:park, 350, 390), choice(:houses, 960, 655)]
  expect atlas_of(choosing(harbour_town, idle)).drawing == plain.drawing

  chosen = atlas_of(choosing(harbour_town, [choice(:park, 520, 635), choice(:houses, 365, 574)]))
  expect chosen.blocks_as_made() == plain.blocks
  (before, after) = (plain.drawing, chosen.drawing)
  changed = plain.blocks.filter(block => not chosen.blocks.has(block))
  [outside_before, outside_after] = [before, after].map(drawing => {
    marks_of(drawing).filter(it => not changed.any(block => polygon.contains(block.outline, it.0)))
  }) else panic("there are two")

  expect changed.size == 2 and outside_before.size > 3400 and outside_after == outside_before
  expect after.captions == before.captions
}
