// Finds the ground that the roads enclose.
import ../geometry/point { Point, angle_of }
import ../geometry/polygon
import ../rules/road { Road }
import ./junctions { Leg, junctions_of, legs_from }

// The way round a piece of ground, which is on the right all the way.
pub type Face = List<Leg>

pub fn outline_of(face: [Leg], roads: [Road]) -> List<Point> {
  face.map(leg => leg.start(roads).point())
}

// Every face within the town. Water or countryside may be enclosed too, between two bridges for
// example, but it's always on the left of a rim.
pub fn faces_of(roads: [Road]) -> List<Face> {
  var junctions = junctions_of(roads)
  for _, edit legs in junctions {
    legs.sort_by(leg => angle_of(leg.span(roads)).ordered_bits())
  }

  var faces = List<Face>(), walked = Set<Leg>()
  for _, legs in junctions {
    for first in legs {
      var face = Face(), leg = first
      while not walked.has(leg) {
        walked.add(leg)
        face.push(leg)

        // The sharpest right turn is the one before the way back, going clockwise.
        choices = legs_from(junctions, leg.end(roads))
        back = choices.find(leg.back()) else panic("a road is listed at both its ends")
        leg = choices[(back - 1).floor_mod(choices.size)]
      }

      if is_in_town(face, roads) { faces.push(face) }
    }
  }

  faces
}

fn is_in_town(face: [Leg], roads: [Road]) -> Bool {
  is_outside =
    face.any(leg => leg.is_reversed and roads[leg.road].street.kind is :quay | :boulevard)
  not is_outside and polygon.area(outline_of(face, roads)) > 0.0
}
