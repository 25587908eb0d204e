// A street's line before it has a name or any junctions, and a record of the lines drawn so far.
import ../geometry/point { Point, direction, distance }
import ../geometry/polyline
import ../rules/road { Kind }
import ../rules/sheet

pub data Trace { kind: Kind, points: List<Point> }

// A place on a street, and the unit vector along it.
pub data Pose { at: Point, forward: Point }

// The metres between one pose and the next.
pub const stride = 4.0

pub fn Pose.turned_back(self) -> Pose { Pose { at: @at, forward: -@forward } }

// Streets count as parallel if the cosine of the angle between them is above one of these. They may
// meet the rim at a sharper angle than they meet each other.
pub const street_cosine = 0.8
pub const rim_cosine = 0.94

fn Pose.is_parallel_to(self, other: Pose, cosine: F64) -> Bool {
  @forward.dot(other.forward).abs() > cosine
}

// Whether the other pose is on a parallel course, level with this one and less than `gap` away.
pub fn Pose.is_crowded_by(self, other: Pose, gap: F64, cosine: F64 = street_cosine) -> Bool {
  offset = other.at - @at
  offset.dot(@forward).abs() < 1.5 * stride
    and offset.cross(@forward).abs() < gap
    and @is_parallel_to(other, cosine)
}

pub fn poses_along(line: [Point]) -> List<Pose> {
  points = polyline.resample(line, stride)
  List.filled_by(points.size, i => {
    forward = direction(points[max(i - 1, 0)], points[min(i + 1, points.size - 1)])
    Pose { at: points[i], forward }
  })
}

const cell_size = 25.0
const cell_columns = 48
const cell_rows = 36
expect F64(cell_columns) * cell_size == sheet.width and F64(cell_rows) * cell_size == sheet.height

// Poses along every line so far, sorted into square cells so that near ones are quick to find.
pub type Footprints { cells: List<List<Footprint>> }

data Footprint { pose: Pose, cosine: F64 }

pub fn Footprints.new() -> Footprints {
  Footprints { cells: List.filled(cell_columns * cell_rows, List<Footprint>()) }
}

pub fn Footprints.add(edit self, line: [Point], cosine: F64 = street_cosine) {
  for pose in poses_along(line) {
    @cells[row_of(pose.at.y) * cell_columns + column_of(pose.at.x)].push(Footprint { pose, cosine })
  }
}

pub fn Footprints.crowd(self, pose: Pose, gap: F64) -> Bool {
  @any_near(
    pose.at,
    gap + stride,
    other => pose.is_crowded_by(other.pose, gap, cosine: other.cosine),
  )
}

// Whether a street runs across this pose's path, within a stride of it.
pub fn Footprints.cross(self, pose: Pose) -> Bool {
  @any_near(pose.at, stride, other => {
    distance(other.pose.at, pose.at) < 0.75 * stride
      and not pose.is_parallel_to(other.pose, other.cosine)
  })
}

fn Footprints.any_near(self, at: Point, radius: F64, matches: fn(Footprint) -> Bool) -> Bool {
  for row in row_of(at.y - radius)..=row_of(at.y + radius) {
    for column in column_of(at.x - radius)..=column_of(at.x + radius) {
      if @cells[row * cell_columns + column].any(matches) { return true }
    }
  }

  false
}

fn column_of(x: F64) -> Int { (x / cell_size).to_int_clamped(0, cell_columns - 1) }

fn row_of(y: F64) -> Int { (y / cell_size).to_int_clamped(0, cell_rows - 1) }
