// The changes that a person can make to a design. Each leaves the design as it is if it names
// something that isn't there, which another tab may have removed.
import ./design {
  Course, Design, Marker, Markers, Pattern, Place, least_reach, most_bends, most_reach,
}
import ./geometry/point { Point, angle_of, distance, heading }
import ./geometry/polygon
import ./geometry/polyline
import ./growth/terrain { course_of, sea_beside }
import ./rules/sheet { Square }

pub table Water | title: Str {
  shore         | "Shoreline"
  river         | "River"
}

pub type Influence = marker(Int) | water(Water)

// What can be dragged. A marker's rim sets its reach and its angle.
pub type Grip = centre(Int) | rim(Int) | bend(Water, Int)

pub fn Grip.owner(self) -> Influence {
  match self {
    :centre(i) | :rim(i) => :marker(i)
    :bend(water, _) => :water(water)
  }
}

pub fn course(design: Design, water: Water) -> [Place] {
  if water == :shore { design.shore } else { design.river }
}

fn with_course(design: Design, water: Water, take places: List<Place>) -> Design {
  changed = Course.of(places) else return design
  if water == :shore {
    Design { ..design, shore: changed }
  } else {
    Design { ..design, river: changed }
  }
}

pub fn influences(design: Design) -> List<Influence> {
  markers = List.filled_by(design.markers.size, i => Influence.marker(i))
  markers + Water.all.filter(it => not course(design, it).is_empty()).map(it => Influence.water(it))
}

// Whether each marker still has its number. One edit changes at most one of them.
pub fn keeps_numbering(before: Design, after: Design) -> Bool {
  before.markers.size == after.markers.size
    and after.markers.count(it => not before.markers.has(it)) <= 1
}

// Grids and circles are numbered separately, as in "Grid 2".
pub fn title(design: Design, influence: Influence) -> Text {
  match influence {
    :water(water) => water.title
    :marker(i) => {
      marker = design.markers.get(i) else return ""
      "{marker.pattern.title} {design.markers[..i].count(it => it.pattern == marker.pattern) + 1}"
    }
  }
}

pub fn position(design: Design, grip: Grip) -> Point? {
  match grip {
    :centre(i) => design.markers.get(i)?.at.point()
    :rim(i) => {
      marker = try design.markers.get(i)
      marker.at.point() + heading(F64(marker.angle).to_radians()) * F64(marker.reach)
    }
    :bend(water, i) => course(design, water).get(i)?.point()
  }
}

pub fn moved(design: Design, grip: Grip, to: Point) -> Design {
  match grip {
    :centre(i) => with_marker(design, i, it => Marker { ..it, at: Place.near(to) })
    :rim(i) => with_marker(design, i, it => Marker {
      ..it,
      reach: distance(it.at.point(), to).round().to_int_clamped(least_reach, most_reach),
      angle: angle_of(to - it.at.point())
        .to_degrees()
        .round()
        .to_int_clamped(-360, 360)
        .floor_mod(360),
    })
    :bend(water, i) => {
      var places: List<Place> = course(design, water)
      if 0 <= i < places.size { places[i] = Place.near(to) }
      with_course(design, water, places)
    }
  }
}

pub fn with_marker(design: Design, i: Int, change: fn(Marker) -> Marker) -> Design {
  marker = design.markers.get(i) else return design
  var markers: List<Marker> = design.markers
  markers[i] = change(marker)
  Design { ..design, markers }
}

// The new marker comes last. There's none if the design has all the markers that it may.
pub fn adding_marker(design: Design, pattern: Pattern, at: Point) -> Design? {
  markers = try Markers.of(design.markers + [Marker { pattern, at: Place.near(at), reach: 160 }])
  Design { ..design, markers }
}

pub fn without(design: Design, influence: Influence) -> Design {
  match influence {
    :water(water) => with_course(design, water, [])
    :marker(i) => {
      if not 0 <= i < design.markers.size { return design }
      Design { ..design, markers: design.markers[..i] + design.markers[i + 1..] }
    }
  }
}

// The new bend goes halfway along the longest stretch, unless the course has all that it may.
pub fn adding_bend(design: Design, water: Water) -> Design {
  points = course(design, water).map(it => it.point())
  ends = List.filled_by(max(points.size - 1, 0), i => i + 1)
  end = ends.max_by(i => distance(points[i - 1], points[i]).ordered_bits()) else return design
  bent = points[..end] + [points[end - 1].mix(points[end], 0.5)] + points[end..]
  with_course(design, water, bent.map(Place.near))
}

// A course keeps at least two bends.
pub fn without_bend(design: Design, water: Water, i: Int) -> Design {
  places = course(design, water)
  if 0 <= i < places.size {
    with_course(design, water, places[..i] + places[i + 1..])
  } else {
    design
  }
}

// A stroke that spans less than this, in metres, is taken for a slip of the hand.
const least_stroke = 60.0

// Replaces the shoreline or the river with one that follows a stroke of the pointer.
pub fn drawing_water(design: Design, water: Water, stroke: [Point]) -> Design? {
  on_sheet = stroke.map(it => Place.near(it).point())
  if not on_sheet.any(it => distance(it, on_sheet[0]) >= least_stroke) { return none }

  var tolerance = 14.0
  while polyline.simplify(on_sheet, tolerance).size > most_bends { tolerance *= 1.3 }
  places = polyline.simplify(on_sheet, tolerance).map(Place.near)
  should_turn = water == :shore and drowned(design, places.reversed()) < drowned(design, places)
  with_course(design, water, if should_turn { places.reversed() } else { places })
}

// The sea goes on the side where it covers fewer markers, or else less of the sheet.
fn drowned(design: Design, shore: [Place]) -> (Int, Int) {
  sea = sea_beside(course_of(shore))
  markers = design.markers.count(it => polygon.contains(sea, it.at.point()))
  (markers, square_middles().count(at => polygon.contains(sea, at)))
}

pub fn swapping_sea(design: Design) -> Design {
  with_course(design, :shore, design.shore.reversed())
}

// Somewhere on dry land that's well away from the other markers and from the edges.
pub fn roomiest_point(design: Design) -> Point {
  sea = sea_beside(course_of(design.shore))
  middle = Point { x: sheet.width, y: sheet.height } / 2.0
  dry = ([middle] + square_middles()).filter(at => not polygon.contains(sea, at))
  dry.max_by(at => room_at(design, at).round().to_int_clamped()) else middle
}

fn room_at(design: Design, at: Point) -> F64 {
  var room = 2.0 * min(min(at.x, sheet.width - at.x), min(at.y, sheet.height - at.y))
  for marker in design.markers { room = min(room, distance(at, marker.at.point())) }
  room
}

fn square_middles() -> List<Point> {
  List.filled_by(sheet.columns * sheet.rows, i => {
    Square { column: i % sheet.columns, row: i / sheet.columns }.corner() + sheet.square_size / 2.0
  })
}
