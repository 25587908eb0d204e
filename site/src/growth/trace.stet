// A street's line before it has a name or any junctions, and a record of the lines drawn so far.
import ../geometry/point { Point, direction }
import ../geometry/polyline
import ../rules/road { Kind }
import ../rules/sheet

pub data Trace { kind: Kind, points: List<Point> }

// A place on a street, and the unit vector along it.
pub data Pose { at: Point, forward: Point }

// The metres between one pose and the next.
pub const stride = 4.0

pub fn Pose.turned_back(self) -> Pose { Pose { at: @at, forward: -@forward } }

pub fn Pose.is_parallel_to(self, other: Pose) -> Bool { @forward.dot(other.forward).abs() > 0.8 }

// Whether the other pose is on a parallel course, level with this one and less than `gap` away.
pub fn Pose.is_crowded_by(self, other: Pose, gap: F64) -> Bool {
  offset = other.at - @at
  offset.dot(@forward).abs() < 1.5 * stride
    and offset.cross(@forward).abs() < gap
    and @is_parallel_to(other)
}

pub fn poses_along(line: [Point]) -> List<Pose> {
  points = polyline.resample(line, stride)
  List.filled_by(points.size, i => {
    forward = direction(points[max(i - 1, 0)], points[min(i + 1, points.size - 1)])
    Pose { at: points[i], forward }
  })
}

const cell_size = 25.0
const cell_columns = 48
const cell_rows = 36
expect F64(cell_columns) * cell_size == sheet.width and F64(cell_rows) * cell_size == sheet.height

// Poses along every line so far, sorted into square cells so that near ones are quick to find.
pub type Footprints { cells: List<List<Pose>> }

pub fn Footprints.new() -> Footprints {
  Footprints { cells: List.filled(cell_columns * cell_rows, List<Pose>()) }
}

pub fn Footprints.add(edit self, line: [Point]) {
  for pose in poses_along(line) {
    @cells[row_of(pose.at.y) * cell_columns + column_of(pose.at.x)].push(pose)
  }
}

pub fn Footprints.crowd(self, pose: Pose, gap: F64) -> Bool {
  @any_near(pose.at, gap + stride, other => pose.is_crowded_by(other, gap))
}

// Whether a street runs across this pose's path, within a stride of it.
pub fn Footprints.cross(self, pose: Pose) -> Bool {
  @any_near(pose.at, stride, other => {
    (other.at - pose.at).length() < 0.75 * stride and not pose.is_parallel_to(other)
  })
}

fn Footprints.any_near(self, at: Point, radius: F64, matches: fn(Pose) -> Bool) -> Bool {
  for row in row_of(at.y - radius)..=row_of(at.y + radius) {
    for column in column_of(at.x - radius)..=column_of(at.x + radius) {
      if @cells[row * cell_columns + column].any(matches) { return true }
    }
  }

  false
}

fn column_of(x: F64) -> Int { (x / cell_size).to_int_clamped(0, cell_columns - 1) }

fn row_of(y: F64) -> Int { (y / cell_size).to_int_clamped(0, cell_rows - 1) }
