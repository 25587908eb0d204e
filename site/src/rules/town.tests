import ../tests/helpers/shapes { points }
import ./block { Use, oblong }

// What becomes of each site, among the streets round an oblong of 40 by 40 m at (100, 100).
fn uses(sites: [Site]) -> List<Use> {
  Town(Network(oblong(40, 40).1), sites, Map(), 1).blocks.map(block => block.use)
}

test "a good plot is built on, unless it's proposed as a park" {
  (plot, _) = oblong(40, 40)
  expect uses([:building(plot, 10.0)]) is [:built(_)]
  expect uses([:garden(plot.outline())]) == [:park(:set_aside)]
}

test "waste ground is said to be small, thin or awkward by its own measures" {
  expect uses([:waste(points([(100, 100), (119, 100), (119, 121), (100, 121)]))])
    == [:park(:too_small)]
  expect uses([:waste(points([(100, 100), (140, 100), (140, 111), (100, 111)]))])
    == [:park(:too_thin)]
  expect uses([:waste(oblong(40, 40).0.outline())]) == [:park(:awkward)]
}

test "a site that's all paving gets no block" {
  paved = points([(100, 93), (140, 93), (140, 99), (100, 99)])
  expect uses([:waste(paved), :garden(paved)]) == []
}
