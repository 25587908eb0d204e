// Finds a place along each street for its name.
import ../geometry/point { Point, direction, distance }
import ../geometry/polyline
import ../rules/road { Kind }
import ./routes { Route }

// The text is centred on `baseline`, which runs from left to right. `size` is in metres.
pub data Label { text: Text, kind: Kind, size: F64, baseline: List<Point> }

pub fn Label.middle(self) -> Point { @baseline[@baseline.size / 2] }

// Short streets choose first, since they have the least choice. One that's too short, or has no
// room between other names, goes without. Those that are `placed` already stay where they are.
pub fn labels_of(routes: [Route], placed: Map<Text, Label> = Map()) -> Map<Text, Label> {
  var labels = placed
  for route in routes.sorted_by(it => polyline.length(it.points).ordered_bits()) {
    name = route.street.name
    if labels.has(name) { continue }

    for text in [name, abbreviated(name)] {
      labels[name] = place(text, route, labels) else continue
      break
    }
  }

  labels
}

table abbreviation(word: Str) -> Str? {
  "Street"     => "St"
  "Lane"       => "La"
  "Avenue"     => "Av"
  "Crescent"   => "Cres"
  "Terrace"    => "Ter"
  "Close"      => "Cl"
  "Alley"      => "Al"
  "Walk"       => "Wk"
  "Bridge"     => "Br"
  "Road"       => "Rd"
  "Boulevard"  => "Blvd"
  "Embankment" => "Emb"
  else         => none
}

fn abbreviated(name: Str) -> Text {
  (start, some(ending)) = name.cut_last(' ') else return name
  "{start} {abbreviation(ending) else ending}"
}

// The height of the letters, and their usual width. Avenues and roundabouts are in capitals.
pub table letter_size(kind: Kind) -> (F64, F64) {
  :avenue                       => (8.0, 6.4)
  :roundabout                   => (7.0, 5.6)
  :side_street or :country_road => (6.6, 3.3)
  _                             => (7.6, 3.9)
}

fn place(text: Str, route: Route, others: Map<Text, Label>) -> Label? {
  kind = route.street.kind
  (size, letter_width) = letter_size(kind)
  stretch = try baselines_along(route, letter_width * F64(text.size)).first_where(it => {
    is_legible(it, kind) and others.all((_, other) => are_apart(other.baseline, it))
  })

  Label { text, kind, size, baseline: upright(stretch) }
}

// Where a name of this width might go, best first. That's as near to the middle of its street as it
// can be, or to the top of a roundabout.
pub fn baselines_along(route: Route, width: F64) -> List<List<Point>> {
  way = polyline.resample(route.points, 3.0)
  step = polyline.length(route.points) / F64(way.size - 1)
  needed = (width / step).ceil().to_int_clamped(2, 1000) + 1
  if route.street.kind == :roundabout {
    from_the_top(way, needed)
  } else {
    from_the_middle(way, needed)
  }
}

pub fn is_legible(stretch: [Point], kind: Kind) -> Bool {
  kind == :roundabout or is_gentle(stretch)
}

pub fn upright(stretch: [Point]) -> List<Point> {
  if stretch[0].x <= stretch[stretch.size - 1].x { stretch } else { stretch.reversed() }
}

// Each stretch of this many points that keeps off the street's very ends.
fn from_the_middle(way: [Point], size: Int) -> List<List<Point>> {
  spare = way.size - size
  starts = List.filled_by(max(spare - 1, 0), i => i + 1)
  starts.sorted_by(start => (2 * start - spare).abs()).map(start => copy way[start..start + size])
}

fn from_the_top(ring: [Point], size: Int) -> List<List<Point>> {
  twice_round = ring + ring[1..]
  from_the_middle(twice_round, size).sorted_by(it => it[size / 2].y.ordered_bits())
}

// Letters are hard to read round a sharp corner, or a long way round a bend.
fn is_gentle(stretch: [Point]) -> Bool {
  for i in 4..stretch.size {
    before = direction(stretch[i - 4], stretch[i - 2])
    if before.dot(direction(stretch[i - 2], stretch[i])) < 0.975 { return false }
  }

  distance(stretch[0], stretch[stretch.size - 1]) > 0.9 * polyline.length(stretch)
}

pub fn are_apart(a: [Point], b: [Point]) -> Bool {
  clearance = 7.5
  reach = (distance(a[0], a[a.size - 1]) + distance(b[0], b[b.size - 1])) + clearance
  distance(a[a.size / 2], b[b.size / 2]) > reach
    or a.all(one => b.all(other => distance(one, other) > clearance))
}
