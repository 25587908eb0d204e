import ../samples
import ../tests/audit/audit
import ../tests/helpers/designs { circle, grid, places, ringed, tangle }

fn grown(design: Design) -> Town { grow(design, Terrain(design)).town }

test "a design with no markers grows nothing" {
  town = grown(Design {})
  expect town.network.roads.is_empty() and town.blocks.is_empty() and town.index.is_empty()
}

test "a grid and a circle grow a town, and the same one each time" {
  design = Design { markers: [grid(450, 450), circle(750, 450)] }
  town = grown(design)
  expect town.blocks.sum(it => it.lots().size) > 500 and town.index.size > 20
  expect town == grown(design)
}

test "any design at all grows a faultless town" (design: Design) {
  expect audit.faults(design) == []
}

test "so does a tangle of markers and water" {
  set_time_limit(4m)
  expect audit.faults(tangle(each(0..24))) == []
}

test "so does a ring of markers with others inside it" {
  set_time_limit(4m)
  expect audit.faults(ringed(each(0..8))) == []
}

// In the first, the streets round it have run into the district. In the other, they're 10 m off.
test "rings that all but touch what they enclose" {
  expect audit.faults(ringed(each(2381, 2622))) == []
}

test "a marker grows a village though its ground touches the ring's, by a neck with no street" {
  lots = grown(ringed(31)).blocks.flat_map(block => copy block.lots())
  for marker in ringed(31).markers[10..] {
    expect lots.count(lot => (lot.outline[0] - marker.at.point()).length() < 80.0) > 20
  }
}

test "an enclosed marker grows something at any reach, as it nears the ring and then merges with it" {
  set_time_limit(4m)
  ring = ringed(2)
  inner = circle(600, 450, reach: 110 + 5 * each(0..12))
  expect audit.faults(Design { ..ring, markers: ring.markers[..10] + [inner] }) == []
}

// These once had a country road in the water, a street that curled up, two junctions that were
// welded across a road, and a road out of town that looped over itself.
test "tangles that once went wrong" { expect audit.faults(tangle(each(354, 400, 781, 3704))) == [] }

// In the first two, a strip along a lot's front leaves the lot and comes back in. In the others, a
// lot's front is on a tail that's a few centimetres deep.
test "tangles with crooked lots" {
  expect audit.faults(tangle(each(33, 45, 226, 262, 873, 1607))) == []
}

test "a town where a house once strayed outside its lot" {
  (markers, shore) = ([circle(0, 0, reach: 393)], places([(0, 0), (1, 2)]))
  expect audit.faults(Design { markers, shore, block_size: 66, crookedness: 1, seed: 0 }) == []
}

test "a town where a house was once pinched in two" {
  markers = [grid(0, 0, reach: 80, angle: 290), circle(76, 7, reach: 311)]
  shore = places([(1, 0), (0, 0)])
  expect audit.faults(Design { markers, shore, block_size: 70, crookedness: 0, seed: 0 }) == []
}

// In these, an avenue or the street that it ends against turns off just beside its end.
test "tangles with cramped corners" {
  expect audit.faults(tangle(each(622, 698, 2516, 5180))) == []
}

// In the first, a common goes round the outside of a sharp bend. In the others, roads pinch the
// ground between them into pieces.
test "tangles with awkward parks" { expect audit.faults(tangle(each(48, 75, 765))) == [] }

// In these, streets of different widths meet at junctions a few metres apart, and a corner of a lot
// or a park is a little way onto the paving there.
test "tangles with crowded junctions" {
  expect audit.faults(tangle(each(286, 863, 983, 2298, 2496))) == []
}

// Here two links pass between the ends of two stretches of water.
test "a tangle with links that are only beside water" { expect audit.faults(tangle(507)) == [] }

test "a tangle with just a sharp tip of water under the edge of a bridge" {
  expect audit.faults(tangle(5669)) == []
}

// These have just as many bridges as were wanted, so a link that needs more or fewer changes the
// rest.
test "tangles whose links bear on the further bridges" {
  expect audit.faults(tangle(each(102, 342, 388, 513, 777, 878))) == []
}

test "a link between villages is bridged where it's wet, however a river winds across it" {
  (apart, tip) = (each(50, 110, 170, 400), each(425, 440, 455, 470, 700))
  (west, east) = (600 - apart / 2, 600 + apart / 2)
  river = places([(west, 10), (west, tip - 100), (600, tip), (east, tip - 100), (east, 10)])
  markers = [circle(130, 450, reach: 80), circle(1070, 450, reach: 80)]
  expect audit.faults(Design { markers, river, river_width: 24 }) == []
}

// At (704, 353), a side street leaves the avenue's end by a road a metre long, almost in line with
// it.
test "a town where an avenue once stopped short of its junction" {
  expect audit.faults(samples.surprise(200_440)) == []
}

test "a town where a common once had a wedge of bare paper" {
  markers = [
    grid(450, 300, reach: 480, angle: 135),
    circle(900, 600, reach: 160, angle: 225),
    circle(750, 150, reach: 80, angle: 225),
    grid(300, 450, reach: 160, angle: 270),
    circle(0, 750, reach: 160, angle: 45),
    grid(300, 450, reach: 480, angle: 90),
  ]

  expect audit.faults(Design { markers, block_size: 36, crookedness: 0, seed: 4_294_966_471 }) == []
}
