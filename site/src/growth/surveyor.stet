// Follows the field to draw one street at a time, keeping clear of those that are already there.
import ../design { Design }
import ../geometry/point { Point, distance }
import ../geometry/relief { Relief }
import ../rules/road { Kind }
import ./field { Field }
import ./rim { roundabout_radius }
import ./terrain { Terrain }
import ./trace { Footprints, Pose, Trace, rim_cosine, stride, street_cosine }

// A block is this many times as long as it's wide.
const block_ratio = 1.55

// How near a street may come to a parallel one, as a share of the usual gap between them.
const room_to_go_on = 0.6
const room_for_avenue = 1.1
const room_to_finish = 0.42

const tightest_radius = 18.0
const least_strides = 7
const most_strides = 500

pub type Surveyor {
  field: Field,
  townness: Relief,
  roundabouts: List<Point>,
  block_size: F64,
  footprints: Footprints = Footprints(),
  pub readonly traces: List<Trace> = [],
}

// `fixed` has the rims and the rings round `roundabouts`.
pub fn Surveyor.new(
  design: Design,
  terrain: Terrain,
  roundabouts: [Point],
  fixed: [Trace],
) -> Surveyor {
  var surveyor = Surveyor {
    field: Field(design, terrain.dryness),
    townness: terrain.townness,
    roundabouts,
    block_size: F64(design.block_size),
  }

  for street in fixed { surveyor.footprints.add(street.points, cosine: rim_cosine) }
  surveyor
}

// The pose at this point that follows the field, and is nearest to `forward`.
pub fn Surveyor.aligned(self, at: Point, forward: Point) -> Pose {
  Pose { at, forward: @field.way(at, forward) }
}

pub fn Surveyor.is_lengthwise(self, pose: Pose) -> Bool {
  @field.grain(pose.at).dot(pose.forward).abs() > 0.707
}

// The usual distance from a side street here to the next one that's parallel.
pub fn Surveyor.gap(self, pose: Pose) -> F64 {
  if @is_lengthwise(pose) { @block_size } else { @block_size * block_ratio }
}

pub fn Surveyor.is_open(self, at: Point) -> Bool {
  @townness.at(at) > 0.0 and @roundabouts.all(centre => distance(centre, at) > roundabout_radius)
}

// Draws a street both ways from the seed, if it's `room` clear of any parallel one and gets
// somewhere. Returns its poses ahead of the seed and behind it.
pub fn Surveyor.draw(edit self, kind: Kind, seed: Pose, room: F64) -> (List<Pose>, List<Pose>)? {
  if not @is_open(seed.at) or @footprints.crowd(seed, room) { return none }

  ahead = @follow(kind, seed, [])
  is_loop = ahead.size > 1 and ahead[ahead.size - 1].at == seed.at
  behind = if is_loop { [seed] } else { @follow(kind, seed.turned_back(), ahead) }
  if ahead.size + behind.size < least_strides { return none }

  points = (behind[1..].reversed() + ahead).map(pose => pose.at)
  @footprints.add(points)
  @traces.push(Trace { kind, points })
  (ahead, behind)
}

// Goes on from `start` until the street leaves the town, is crowded, or comes back on itself.
// `other_half` is what has been drawn the other way.
fn Surveyor.follow(self, kind: Kind, start: Pose, other_half: [Pose]) -> List<Pose> {
  var poses: List<Pose> = [start]
  while poses.size < most_strides {
    pose = @step(poses[poses.size - 1]) else break
    if not @is_open(pose.at) { return poses + overshoot(pose) }

    room = @gap(pose) * (if kind == :avenue { room_for_avenue } else { room_to_go_on })
    if poses.size > 20 {
      if comes_round(pose, start, 0.35 * room) { return closed(poses + [pose]) }
      is_own = poses[..poses.size - 20].any(it => pose.is_crowded_by(it, room))
      if is_own or other_half.any(it => pose.is_crowded_by(it, room)) { break }
    }

    if @footprints.crowd(pose, room) { break }
    poses.push(pose)
  }

  poses
}

// Taking the field's way from half a stride ahead keeps a circle from spiralling outward. Where
// influences cancel out, the field whirls, and a street stops rather than follow it.
fn Surveyor.step(self, from: Pose) -> Pose? {
  forward = @field.way(from.at + from.forward * (stride / 2.0), from.forward)
  next = @aligned(from.at + forward * stride, forward)
  if next.forward.cross(from.forward).abs() < stride / tightest_radius { next } else { none }
}

// Whether the street is about to pass its own start, less than `gap` to one side.
fn comes_round(pose: Pose, start: Pose, gap: F64) -> Bool {
  offset = start.at - pose.at
  0.0 < offset.dot(pose.forward) < 3.0 * stride
    and offset.cross(start.forward).abs() < gap
    and pose.forward.dot(start.forward) > street_cosine
}

// Makes a ring of a slight spiral, by sharing out the amount that it misses by.
fn closed(poses: [Pose]) -> List<Pose> {
  (start, end) = (poses[0], poses[poses.size - 1])
  sideways = start.forward.perpendicular()
  miss = (start.at - end.at).dot(sideways)
  ring = List.filled_by(poses.size, i => {
    shift = poses[i].forward.perpendicular() * miss * F64(i) / F64(poses.size - 1)
    Pose { ..poses[i], at: poses[i].at + shift }
  })

  ring + [start]
}

// A street goes a little past the one that it ends at, to be sure of crossing it.
fn overshoot(pose: Pose) -> List<Pose> {
  [pose, Pose { ..pose, at: pose.at + pose.forward * (1.25 * stride) }]
}

// Carries each loose end on to the next street across its path, if that can be done without coming
// very near a parallel one.
pub fn Surveyor.finish_ends(edit self) {
  for i in 0..@traces.size {
    for _ in 0..2 {
      @traces[i].points.reverse()
      ending = @ending(@traces[i].points) else continue
      @footprints.add(ending)
      @traces[i].points.extend(ending[1..])
    }
  }
}

fn Surveyor.ending(self, line: [Point]) -> List<Point>? {
  [first, .., before, last] = line else return none
  if first == last or not @is_open(last) { return none }

  var pose = @aligned(last, last - before)
  var points: List<Point> = [last]
  while F64(points.size) * stride < 2.0 * @block_size {
    pose = try @step(pose)
    if not @is_open(pose.at) or @footprints.cross(pose) {
      return points + overshoot(pose).map(it => it.at)
    }

    if points.size > 1 and @footprints.crowd(pose, room_to_finish * @block_size) { return none }
    points.push(pose.at)
  }

  none
}
