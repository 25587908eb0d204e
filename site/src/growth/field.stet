// The blend of every influence, which says how streets run at each point.
//
// Streets cross at right angles, so a quarter turn makes no difference to an influence. Each one's
// angle is therefore multiplied by four before it's added to the rest, and the sum's is divided.
import extra/perlin { Noise }
import ../design { Design, Marker }
import ../geometry/point { Point, angle_of, direction, distance, heading, point }
import ../geometry/relief { Relief }

// The water pulls as strongly as a marker with this reach would, all along its edge.
const water_reach = 150.0

pub type Field { markers: List<Marker>, dryness: Relief, wander: Noise, wander_weight: F64 }

pub fn Field.new(design: Design, take dryness: Relief) -> Field {
  wander = Noise { grid_spacing: 260.0, seed: u64(design.seed) + 1 }
  Field { markers: design.markers, dryness, wander, wander_weight: F64(design.crookedness) / 12.0 }
}

// Of the four ways that a street may leave this point, the one that's nearest to `forward`.
pub fn Field.way(self, at: Point, forward: Point) -> Point {
  var sum = fourfold(@dryness.slope(at)) * @water_weight(at)
  for marker in @markers {
    sum += fourfold(grain_of(marker, at)) * weight_of(marker, at)
  }

  stray = sum.normalize_or_zero().rotate(heading(2.6 * @wander.sample(at.x, at.y)))

  way = heading(angle_of(sum + stray * @wander_weight) / 4.0)
  across = way.perpendicular()
  nearest = if way.dot(forward).abs() >= across.dot(forward).abs() { way } else { across }
  if nearest.dot(forward) < 0.0 { -nearest } else { nearest }
}

// The way that the long sides of blocks lie, which the strongest influence here decides.
pub fn Field.grain(self, at: Point) -> Point {
  var grain = @dryness.slope(at).perpendicular().normalize_or_zero()
  var strongest = @water_weight(at)
  for marker in @markers {
    weight = weight_of(marker, at)
    if weight > strongest { (grain, strongest) = (grain_of(marker, at), weight) }
  }

  grain
}

fn Field.water_weight(self, at: Point) -> F64 { pull(water_reach, @dryness.at(at).abs()) }

fn weight_of(marker: Marker, at: Point) -> F64 {
  pull(F64(marker.reach), distance(at, marker.at.point()))
}

// An influence has its own way close by, and fades without ever quite vanishing.
fn pull(reach: F64, how_far: F64) -> F64 { (reach / (how_far + 8.0)).powi(3) }

fn grain_of(marker: Marker, at: Point) -> Point {
  match marker.pattern {
    :grid => heading(F64(marker.angle).to_radians())
    :circle => direction(marker.at.point(), at).perpendicular()
  }
}

fn fourfold(vector: Point) -> Point { twofold(twofold(vector)) }

fn twofold(v: Point) -> Point { point(v.x * v.x - v.y * v.y, 2.0 * v.x * v.y) }
