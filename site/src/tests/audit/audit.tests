// Checks a grown town against the rules in README.md, by slow and plain means.
import ../../design { Design }
import ../../drawing/drawing { Caption, draw }
import ../../drawing/ink { Ink, Layer }
import ../../geometry/point {
  Point, crossing, direction, distance, distance_to_segment, heading, point,
}
import ../../geometry/polygon
import ../../geometry/polyline
import ../../growth/faces { faces_of, outline_of }
import ../../growth/kerbs { plot_within }
import ../../growth/plan { Plan, grow }
import ../../growth/routes { routes_of }
import ../../growth/terrain { Terrain }
import ../../naming/gazetteer { Gazetteer }
import ../../parks/granting { as_chosen }
import ../../rules/block { Block }
import ../../rules/lot { Lot }
import ../../rules/road { Road }
import ../../rules/town { Town }
import ../helpers/inks { Stroke, is_kerb_broken, mesh_round, strokes_near, strokes_of }
import ../helpers/shapes { gap_to, place }
import ../helpers/svg { centres_of_discs, lines_in }
import ./bridge_audit { bridge_faults }
import ./kerb_audit { kerb_faults }
import ./water_audit { water_faults }

// All that's wrong with the town that this design grows, once its choices are applied.
pub fn faults(design: Design) -> List<Text> {
  terrain = Terrain(design)
  plan = grow(design, terrain)
  town = as_chosen(plan.town, design)
  roads = town.network.roads
  drawing = draw(plan, town, Gazetteer {}, terrain, design.seed)
  layers = drawing.layers
  network_faults(roads, terrain)
    + missing_districts(town, terrain)
    + idle_markers(roads, design, terrain)
    + town.blocks.flat_map(block => block_faults(block, roads, terrain))
    + town.blocks.flat_map(block => kerb_faults(block, roads))
    + bridge_faults(plan, design, terrain)
    + water_faults(roads, terrain)
    + index_faults(town)
    + unlisted_names(plan, town, drawing.captions)
    + lost_ground(town.blocks, roads)
    + bare_paper(town.blocks, roads, layers)
    + needless_parks(town.blocks, roads, design)
    + hidden_parks(town.blocks, layers)
    + house_faults(town.blocks, shapes_in(layers, [:house, :pale_house, :dark_house]))
    + avenue_end_faults(roads, layers)
}

fn network_faults(roads: [Road], terrain: Terrain) -> List<Text> {
  var found = List<Text>()
  for i, road in roads {
    (from, to) = road.ends()
    is_wet = polyline.resample([from, to], 2.0).any(at => terrain.dryness.at(at) < 0.0)
    if is_wet and road.street.kind != :bridge { found.push("a road is wet at {place(from)}") }
    for other in roads[..i] {
      if crossing(from, to, other.from.point(), other.to.point()) is not none
          and not road.meets(other) {
        found.push("roads cross with no junction at {place(from)}")
      }
    }
  }

  found
}

// The network could be made whole by leaving districts out, so see that each one is still there.
fn missing_districts(town: Town, terrain: Terrain) -> List<Text> {
  roads = town.network.roads
  districts = terrain.townness.contours(0.0).filter(it => polygon.area(it) >= 4000.0)
  districts.filter_map(district => {
    // A very sharp tip may be cut back, as a dead end.
    edge = polyline.resample(district, 20.0)
    bare = edge.count(at => roads.all(road => distance(road.from.point(), at) >= 14.0))
    if bare <= edge.size / 4 { return none }

    // An enclosed one's rim keeps clear of the town round it, and if their streets meet, it has
    // none.
    is_enclosed = districts.any(other => other != district and polygon.contains(other, district[0]))
    blocks = town.blocks.filter(it => polygon.contains(district, it.outline[0]))
    if is_enclosed and blocks.any(it => it.use is :built(_)) { return none }
    "the district at {place(district[0])} is missing"
  })
}

// Wherever a marker has a district's worth of dry ground round it, there are streets.
fn idle_markers(roads: [Road], design: Design, terrain: Terrain) -> List<Text> {
  design.markers
    .filter(it => terrain.townness.at(it.at.point()) > 50.0)
    .filter(it => roads.all(road => road.beyond_kerb(it.at.point()) > F64(it.reach)))
    .map(it => "the marker at {place(it.at.point())} grows nothing")
}

fn block_faults(block: Block, roads: [Road], terrain: Terrain) -> List<Text> {
  var found = List<Text>()
  if roads.any(road => polygon.contains(block.outline, road.middle())) {
    found.push("a road runs through the block at {place(block.outline[0])}")
  }

  lots = block.lots()
  if lots.is_empty() { return found }

  area = polygon.area(block.outline)
  if not lots.sum(lot => polygon.area(lot.outline)).is_near(area, 0.01) {
    found.push("the lots don't fill the block at {place(block.outline[0])}")
  }

  for lot in lots {
    at = place(lot.outline[0])
    if not polygon.is_simple(lot.outline) { found.push("the lot at {at} is twisted") }
    if lot.outline.any(it => terrain.dryness.at(it) < 0.0) { found.push("the lot at {at} is wet") }
    if not opens_onto(lot.front_side(), roads[lot.road]) {
      found.push("the lot at {at} is shut in")
    }
  }

  found
}

// One step out of the front gate is on the road, and the gate itself isn't in the middle of it.
fn opens_onto(front: (Point, Point), road: Road) -> Bool {
  gate = front.0.mix(front.1, 0.5)
  outside = gate - (front.1 - front.0).normalize_or_zero().perpendicular()
  gap_to(road, outside) < road.street.kind.half_width < gap_to(road, gate) + 0.6
}

// Whatever the roads enclose is a block, unless it's all paved.
fn lost_ground(blocks: [Block], roads: [Road]) -> List<Text> {
  faces_of(roads).filter_map(face => {
    plot = plot_within(face, roads)?.outline()
    if blocks.any(block => block.outline == plot) { return none }

    at = try spread_over(outline_of(face, roads)).first_where(it => {
      roads.all(road => gap_to(road, it) > road.street.kind.half_width)
        and not blocks.any(block => polygon.contains(block.outline, it))
    })

    "the ground at {place(at)} is in no block"
  })
}

// Right up to its kerbs, a block is drawn in its own colour, and never in the other kind's.
pub fn bare_paper(blocks: [Block], roads: [Road], layers: [Layer]) -> List<Text> {
  (gardens, greens) = (shapes_in(layers, [:lot, :garden]), shapes_in(layers, [:park, :lawn]))
  faces_of(roads).filter_map(face => {
    corners = outline_of(face, roads)
    block = try blocks.first_where(it => it.outline.all(at => polygon.contains(corners, at)))
    (own, other) = if block.use is :built(_) { (gardens, greens) } else { (greens, gardens) }

    // A corner is only cut off beside a bend, so this looks all round each of them.
    around = corners.flat_map(it => {
      List.filled_by(24, i => it + heading(F64(i) * 0.52) * (if i < 12 { 4.6 } else { 7.1 }))
    })

    at = try around.first_where(it => {
      polygon.contains(corners, it)
        and not polygon.contains(block.outline, it)
        and face.all(leg => roads[leg.road].beyond_kerb(it) > 0.35)
        and (not own.any(shape => polygon.contains(shape, it))
          or other.any(shape => polygon.contains(shape, it)))
    })

    "the block is bare, or the wrong colour, at {place(at)}"
  })
}

// The proofs take on trust which blocks are proposed for building. Apart from roundabouts' islands
// and commons, the page makes about one good block in 28 a park, and this allows for a very unlucky
// town.
fn needless_parks(blocks: [Block], roads: [Road], design: Design) -> List<Text> {
  common_area = 7.0 * F64(design.block_size * design.block_size)
  rings = roads.filter(road => road.street.kind == :roundabout)
  good = blocks.filter(block => {
    400.0 <= polygon.area(block.outline) <= common_area
      and polygon.breadth(block.outline) >= 12.0
      and not block.outline.all(at => rings.any(road => gap_to(road, at) < 7.0))
  })

  parks = good.count(block => block.use is :park(reason) and reason != :chosen)
  if parks > 4 + good.size / 6 { ["{parks} of {good.size} good blocks are parks"] } else { [] }
}

fn hidden_parks(blocks: [Block], layers: [Layer]) -> List<Text> {
  parks = blocks.filter(block => block.use is :park(_))
  if shapes_in(layers, [:park]).size != parks.size { return ["the parks aren't each drawn once"] }

  streets = strokes_of(layers, :casing)
  dots = layers.filter(it => it.ink == :tiny_park).flat_map(it => centres_of_discs(it.path))
  parks
    .filter(park => not dots.any(at => is_within(at, park.outline)))
    .filter(park => {
      [20, 100].all(steps => {
        spread_over(park.outline, steps: steps).all(at => streets.any(it => it.covers(at)))
      })
    })
    .map(park => "the park at {place(park.outline[0])} can't be seen")
}

fn house_faults(blocks: [Block], houses: [List<Point>]) -> List<Text> {
  if houses.size != blocks.sum(it => it.lots().size) { return ["there isn't a house for each lot"] }

  var found = List<Text>()
  hearths = houses.map(house => (hearth_of(house), house))
  for block in blocks {
    near = hearths.filter(it => polygon.contains(block.outline, it.0))
    for lot in block.lots() {
      fault = match near.filter(it => polygon.contains(lot.outline, it.0)) {
        [(_, house)] => house_fault(house, lot) else continue
        else => "no house, or several"
      }

      found.push("the lot at {place(lot.front_side().0)} has {fault}")
    }
  }

  found
}

// A point well inside the house, since its walls may be rounded into the next lot.
fn hearth_of(house: [Point]) -> Point {
  centre = polygon.centre(house)
  if polygon.contains(house, centre) and distance(centre, polyline.nearest(house, centre)) > 0.2 {
    return centre
  }

  spread_over(house).max_by(at => distance(at, polyline.nearest(house, at)).ordered_bits())
    else centre
}

// The house's first corner is repeated at its end.
fn house_fault(house: [Point], lot: Lot) -> Text? {
  area = polygon.area(house)
  if not (15.0 <= area <= 500.0) { return "a house of {area.to_fixed(0)} m²" }

  walls = house + polyline.resample(house, 1.0)
  if not walls.all(at => is_within(at, lot.outline)) { return "a house that strays outside it" }

  (from, to) = lot.front_side()
  is_at_front = walls.any(at => distance_to_segment(at, from, to) < 5.2)
  if is_at_front { none } else { "a house that's away from its front" }
}

// Other streets have round ends, so their paving and kerbs go round any corner.
pub fn avenue_end_faults(roads: [Road], layers: [Layer]) -> List<Text> {
  (pavings, casings) = (strokes_of(layers, :paving), strokes_of(layers, :casing))
  routes_of(roads)
    .filter(it => it.street.kind == :avenue and it.points.first() != it.points.last())
    .flat_map(it => [it.points, it.points.reversed()])
    .filter_map(line => {
      if is_cut_short(line, pavings) { return "the avenue stops short at {place(line[0])}" }

      fault = try start_fault(line, roads, strokes_near(pavings, line[0]), casings)
      "{fault} at {place(line[0])}"
    })
}

// Whether it lacks paving where even a side street would have some.
fn is_cut_short(avenue: [Point], pavings: [Stroke]) -> Bool {
  near = pavings.filter(it => distance_to_segment(avenue[0], it.from, it.to) < 50.0)
  way = polyline.resample(avenue, 0.5)
  for i in 1..min(way.size, 80) {
    across = direction(way[i - 1], way[i]).perpendicular() * 3.3
    for at in [way[i] - across, way[i], way[i] + across] {
      if not near.any(it => it.covers(at)) { return true }
    }
  }

  false
}

fn start_fault(avenue: [Point], roads: [Road], pavings: [Stroke], casings: [Stroke]) -> Text? {
  start = avenue[0]
  if is_kerb_broken(pavings, casings, start) { return "the kerb is broken" }

  last_stretch = avenue[..min(avenue.size, 4)]
  others = roads.filter(road => {
    (from, to) = road.ends()
    gap_to(road, start) < 20.0 and not (last_stretch.has(from) and last_stretch.has(to))
  })

  met = others.filter(road => road.from.point() == start or road.to.point() == start)
  middle_line = [start + direction(start, avenue[1]) * 0.5] + avenue[1..]

  // A junction is paved as far out as the narrowest street in it.
  var paved_radius = 6.0
  for road in others.filter(it => gap_to(it, start) < 6.0) {
    paved_radius = min(paved_radius, road.street.kind.half_width - 0.5)
  }

  for at in mesh_round(start) {
    if pavings.any(it => it.covers(at)) {
      on_avenue = polyline.nearest(middle_line, at)
      crossed =
        others.filter(it => crossing(on_avenue, at, it.from.point(), it.to.point()) is not none)
      is_across = met.any(road => {
        (from, to) = road.ends()
        crossed.has(road)
          and crossed.count(it => it.street == road.street) % 2 == 1
          and direction(from, to).cross(at - from).abs() > road.street.kind.half_width
      })

      if is_across and others.all(road => gap_to(road, at) > road.street.kind.half_width) {
        return "the avenue pokes out"
      }
    } else if distance(at, start) < paved_radius {
      return "there's a hole in the paving"
    }
  }

  none
}

// Allows for the drawing's tenths of a metre.
fn is_within(at: Point, outline: [Point]) -> Bool {
  polygon.contains(outline, at) or distance(at, polyline.nearest(outline + [outline[0]], at)) < 0.1
}

fn shapes_in(layers: [Layer], inks: [Ink]) -> List<List<Point>> {
  layers.filter(it => inks.has(it.ink)).flat_map(it => lines_in(it.path))
}

// Points all over a shape, starting with its centre.
fn spread_over(outline: [Point], steps: Size = 20) -> List<Point> {
  var (low, high) = (outline[0], outline[0])
  for corner in outline { (low, high) = (low.min(corner), high.max(corner)) }
  cell = (high - low) / F64(steps)
  mesh =
    List.filled_by(steps * steps, i => low + cell * (point(F64(i % steps), F64(i / steps)) + 0.5))
  ([polygon.centre(outline)] + mesh).filter(at => polygon.contains(outline, at))
}

fn index_faults(town: Town) -> List<Text> {
  roads = town.network.roads
  var found = List<Text>()
  listed = town.index.map(it => it.name)
  if listed != Set.of(listed).into_list().sorted() { found.push("the index is out of order") }

  lots = town.blocks.flat_map(block => copy block.lots())
  fronted = Set.of(lots.map(lot => roads[lot.road].street.name))
  for name in Set.of(roads.map(it => it.street.name)) {
    // The points that are tried are 2 cm apart, so the furthest out may be missed by 1 cm.
    if listed.has(name) {
      if not (fronted.has(name) or sticks_out(name, roads, -0.02)) {
        found.push("{name} is in the index, but can't be seen")
      }
    } else if fronted.has(name) or sticks_out(name, roads, 0.01) {
      found.push("{name} can be seen, but isn't in the index")
    }
  }

  for entry in town.index {
    is_there = roads.any(
      road => road.street.name == entry.name and reference(road.middle()) == entry.square.label()
    )
    if not is_there {
      found.push("{entry.name} doesn't cross {entry.square.label()}")
    }
  }

  found
}

// A caption may be shortened, so its label says which street it's for.
fn unlisted_names(plan: Plan, town: Town, captions: [Caption]) -> List<Text> {
  captioned = plan.labels.filter((_, label) => captions.any(it => it.text == label.text)).keys()
  (captioned + plan.bridges.keys())
    .filter(name => town.index.all(entry => entry.name != name))
    .map(name => "{name} is shown, but isn't in the index")
}

// Whether the street's middle line is ever this many metres clear of all other streets' paving.
fn sticks_out(name: Str, roads: [Road], metres: F64) -> Bool {
  roads.filter(it => it.street.name == name).any(road => {
    (from, to) = road.ends()
    others = roads.filter(it => it.street.name != name and gap_to(it, from) < road.length() + 7.0)
    polyline.resample([from, to], 0.02)
      .any(at => others.all(it => gap_to(it, at) > it.street.kind.half_width + metres))
  })
}

pub fn reference(at: Point) -> Text {
  (column, row) = ((at.x / 150.0).to_int_clamped(), (at.y / 150.0).to_int_clamped())
  "{"ABCDEFGH"[column..column + 1]}{row + 1}"
}
