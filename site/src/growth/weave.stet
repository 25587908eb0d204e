// Cuts streets wherever they cross, so that their roads meet only at their ends.
import ../geometry/point { Point, crossing, distance }
import ../rules/road { Road }
import ../rules/sheet { Spot }
import ./routes { Route }

data Span { from: Point, to: Point, route: Int }

// Junctions that are nearer than this, in metres, become one.
const weld_distance = 1.0
const bucket_size = 40.0

// The roads keep their routes' order and direction. Where two would coincide, the first is kept.
pub fn weave(routes: [Route]) -> List<Road> {
  claim every road in result {
    any route in routes { route.street == road.street }
  }

  // Welding nudges a road, now and then across another, and a second pass finds those crossings.
  roads = cut_at_crossings(routes)
  cut_at_crossings(roads.map(it => Route {
    street: it.street,
    points: [it.from.point(), it.to.point()],
  }))
}

fn cut_at_crossings(routes: [Route]) -> List<Road> {
  claim every road in result {
    any route in routes { route.street == road.street }
  }

  var spans = List<Span>()
  for route, it in routes {
    for i in 1..it.points.size {
      spans.push(Span { from: it.points[i - 1], to: it.points[i], route })
    }
  }

  var welder = Welder {}
  cuts = find_cuts(spans, edit welder)
  var roads = List<Road>(), joined = Set<(Spot, Spot)>()
  for i, span in spans {
    inner = cuts[i].sorted_by(cut => cut.share.ordered_bits()).map(cut => cut.at)
    stops = [welder.weld(span.from)] + inner + [welder.weld(span.to)]
    for stop in 1..stops.size {
      (from, to) = (stops[stop - 1], stops[stop])
      if from == to or joined.has((from, to)) or joined.has((to, from)) { continue }
      joined.add((from, to))
      roads.push(Road { from, to, street: routes[span.route].street })
    }
  }

  roads
}

data Cut { share: F64, at: Spot }

// Where each span is crossed by others. Only spans that share a bucket need to be compared.
fn find_cuts(spans: [Span], edit welder: Welder) -> List<List<Cut>> {
  var cuts = List.filled(spans.size, List<Cut>())
  var buckets = Map<Int, List<Int>>()
  for i, span in spans {
    var neighbours = Set<Int>()
    for key in cells_between(span.from.min(span.to), span.from.max(span.to), bucket_size) {
      edit bucket = buckets.get_or_insert(key, [])
      for j in bucket { neighbours.add(j) }
      bucket.push(i)
    }

    for j in neighbours {
      (share, other_share) = crossing(span.from, span.to, spans[j].from, spans[j].to) else continue
      at = welder.weld(span.from.mix(span.to, share))
      cuts[i].push(Cut { share, at })
      cuts[j].push(Cut { share: other_share, at })
    }
  }

  cuts
}

type Welder { spots: Map<Int, List<Spot>> = Map() }

// A spot that's already in use within welding distance, or else a new one.
fn Welder.weld(edit self, target: Point) -> Spot {
  cell_size = 8.0 * weld_distance
  for key in cells_between(target - weld_distance, target + weld_distance, cell_size) {
    for spot in @spots.get(key) else continue {
      if distance(spot.point(), target) < weld_distance { return spot }
    }
  }

  spot = Spot.near(target)
  @spots.get_or_insert(cells_between(target, target, cell_size)[0], []).push(spot)
  spot
}

// A key for each cell of this size that the box touches.
fn cells_between(low: Point, high: Point, size: F64) -> List<Int> {
  var keys = List<Int>()
  for row in cell_of(low.y, size)..=cell_of(high.y, size) {
    for column in cell_of(low.x, size)..=cell_of(high.x, size) { keys.push(row * 1000 + column) }
  }

  keys
}

fn cell_of(metres: F64, size: F64) -> Int { (metres / size).to_int_clamped(0, 999) }
