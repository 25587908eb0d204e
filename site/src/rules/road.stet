// A street is made of roads, each of which is straight, and meets others only at its ends.
import ../geometry/point { Point, distance, distance_to_segment }
import ./sheet { Spot }

// A half width is the number of metres from the middle of the road to its kerb.
pub table Kind | half_width: F64 {
  side_street  | 4.0
  avenue       | 6.5
  roundabout   | 6.5
  quay         | 5.5
  boulevard    | 5.5
  bridge       | 5.5
  country_road | 4.5
}

pub data Street { name: Text, kind: Kind }

pub data Road { from: Spot, to: Spot, street: Street }

pub fn Road.ends(self) -> (Point, Point) { (@from.point(), @to.point()) }

pub fn Road.length(self) -> F64 { distance(@from.point(), @to.point()) }

pub fn Road.middle(self) -> Point { @from.point().mix(@to.point(), 0.5) }

// How far the point is from the road's paving. It's negative on the paving.
pub fn Road.beyond_kerb(self, at: Point) -> F64 {
  distance_to_segment(at, @from.point(), @to.point()) - @street.kind.half_width
}

pub fn Road.meets(self, other: Road) -> Bool {
  @from == other.from or @from == other.to or @to == other.from or @to == other.to
}
