// Finds a place on the plan for each of the person's names, and has the page's labels give way.
import ../geometry/point { Point, direction, distance, point }
import ../geometry/polygon
import ../geometry/polyline
import ../growth/labels { Label, are_apart, labels_of }
import ../growth/routes { Route, routes_of }
import ../naming/gazetteer { Gazetteer, Listing }
import ../naming/things { Thing, Townscape }
import ../rules/road { Road, Street }
import ../rules/sheet { is_on_sheet }
import ./room { Obstacle, Request, half_height, nearest_room, obstacles_along }
import ./widths { width_of }

// The size of a name that doesn't follow a street.
const straight_size = 7.0

const east = point(1.0, 0.0)

// A leader is a line from a thing to its name, where that's beside it.
pub data Labels { page: List<Label>, own: List<Label>, leaders: List<List<Point>> }

// `page` has the labels that the town grew with. Only those of indexed streets are printed.
pub fn labels_for(page: Map<Text, Label>, town: Townscape, names: Gazetteer) -> Labels {
  var own = List<Label>(), left = List<Listing>()
  for listing in names.listings.filter(it => it.is_own) {
    if on_street(listing, town, own) is some(label) { own.push(label) } else { left.push(listing) }
  }

  var obstacles = own.flat_map(it => obstacles_along(it.baseline, half_height))
  obstacles.extend(left.flat_map(it => obstacles_of(it.thing, town)))
  var leaders = List<List<Point>>()
  for listing in left {
    heart = town.heart_of(listing.thing)
    label = within(listing.name, town.outline_of(listing.thing), heart, obstacles) else {
      outside = beside(listing.name, heart, obstacles)
      leaders.push(leader(heart, outside))
      outside
    }

    obstacles.extend(obstacles_along(label.baseline, half_height))
    own.push(label)
  }

  indexed = page.filter((name, _) => town.index.any(entry => entry.name == name))
  Labels { page: giving_way(indexed, town, names, own), own, leaders }
}

// The name goes in the street's listed square, or as near to that as it can.
fn on_street(listing: Listing, town: Townscape, others: [Label]) -> Label? {
  :street(grown) = listing.thing else return none
  routes = routes_of(town.roads_of(grown))
  kind = routes[0].street.kind
  size = labels.letter_size(kind).0
  width = size * width_of(listing.name)

  // Any more of a ring, and the ends would be upside down.
  roomy = routes.filter(it => kind != :roundabout or width < polyline.length(it.points) / 2.0)
  corner = listing.square.corner()
  choices = roomy.flat_map(route => labels.baselines_along(route, width)).sorted_by(it => {
    middle = it[it.size / 2]
    in_square = middle.max(corner).min(corner + sheet.square_size)
    if kind == :roundabout { 0 } else { distance(middle, in_square).round().to_int_clamped() }
  })

  stretch = try choices.first_where(it => {
    labels.is_legible(it, kind) and others.all(other => are_apart(other.baseline, it))
  })

  Label { text: listing.name, kind, size, baseline: labels.upright(stretch) }
}

// A lot's name keeps off its house, and off the street outside, whose name it would be taken for.
fn obstacles_of(thing: Thing, town: Townscape) -> List<Obstacle> {
  if thing is :street(grown) { return paving_of(town.roads_of(grown)) }

  outline = town.outline_of(thing)
  edge = obstacles_along(outline + [outline[0]], 0.5)
  lot = town.lot_of(thing) else return edge
  house = Obstacle { at: town.heart_of(thing), radius: 7.0 }
  street = town.roads_of(town.roads[lot.road].street.name)
  edge + [house] + paving_of(street).filter(it => distance(it.at, house.at) < 30.0)
}

fn paving_of(roads: [Road]) -> List<Obstacle> {
  routes_of(roads).flat_map(it => obstacles_along(it.points, it.street.kind.half_width))
}

// Inside a park or a lot, either level or along its longest span.
fn within(text: Str, outline: [Point], heart: Point, obstacles: [Obstacle]) -> Label? {
  spans = outline.flat_map(from => outline.map(to => to - from)).filter(it => it.x >= 0.0)
  longest = try spans.max_by(it => it.length().ordered_bits())
  (width, reach) = (straight_size * width_of(text), longest.length())
  if reach < width { return none }

  near = obstacles.filter(it => distance(it.at, heart) < reach + 2.0 * half_height + it.radius)
  for axis in [east, longest.normalize_or_zero()] {
    request = Request { target: heart, axis, width, reach }
    middle = nearest_room(request, near, at => polygon.contains(outline, at)) else continue
    return straight(text, middle, axis)
  }

  none
}

// If the whole sheet is full, it's better to overprint a name than to leave it off.
fn beside(text: Str, heart: Point, obstacles: [Obstacle]) -> Label {
  width = straight_size * width_of(text)
  half = point(width / 2.0 + 2.0, half_height + 2.0)
  target = heart.max(half).min(point(sheet.width, sheet.height) - half)
  request = Request { target, axis: east, width, reach: sheet.height }
  middle = nearest_room(request, obstacles, at => is_on_sheet(at - half) and is_on_sheet(at + half))
  straight(text, middle else target, east)
}

fn straight(text: Str, middle: Point, axis: Point) -> Label {
  half = axis * straight_size * width_of(text) / 2.0
  baseline = polyline.resample([middle - half, middle + half], 3.0)
  Label { text, kind: :side_street, size: straight_size, baseline }
}

// It stops just short of the letters.
fn leader(heart: Point, label: Label) -> List<Point> {
  end = polyline.nearest(label.baseline, heart)
  [heart, end + direction(end, heart) * min(half_height, distance(end, heart))]
}

// The page's labels stay where they are if they can. One that's in the way, or whose street has got
// a spare name, is placed afresh if there's room.
fn giving_way(
  page: Map<Text, Label>,
  town: Townscape,
  names: Gazetteer,
  own: [Label],
) -> List<Label> {
  var placed = page.filter((_, label) => own.all(it => are_apart(it.baseline, label.baseline)))
  var moving = List<Route>()
  for listing in names.listings {
    :street(grown) = listing.thing else continue
    is_renamed = listing.name != grown
    if listing.is_own or is_renamed { placed.retain((name, _) => name != grown) }
    if not listing.is_own and (is_renamed or page.has(grown) and not placed.has(grown)) {
      for route in routes_of(town.roads_of(grown)) {
        moving.push(Route { ..route, street: Street { ..route.street, name: listing.name } })
      }
    }
  }

  for label in own { placed[label.text] = label }
  labels_of(moving, placed: placed).values().filter(label => not own.has(label))
}
