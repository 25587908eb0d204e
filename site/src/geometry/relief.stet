// A smooth quantity, such as the distance from water, that's kept at the corners of a mesh.
import ./point { Point, point }

const mesh = 8.0

// The mesh goes a little beyond the area, so that a contour which leaves it closes out of sight.
const border = 3

pub type Relief { columns: Int, rows: Int, heights: List<F64> }

fn place(column: Int, row: Int) -> Point { point(F64(column - border), F64(row - border)) * mesh }

pub fn Relief.new(width: F64, height: F64, height_at: fn(Point) -> F64) -> Relief {
  columns = (width / mesh).ceil().to_int_clamped(1, 1000) + 2 * border + 1
  rows = (height / mesh).ceil().to_int_clamped(1, 1000) + 2 * border + 1
  heights = List.filled_by(columns * rows, i => height_at(place(i % columns, i / columns)))
  Relief { columns, rows, heights }
}

pub fn Relief.at(self, target: Point) -> F64 {
  (x, y) = (target.x / mesh + F64(border), target.y / mesh + F64(border))
  column = x.floor().to_int_clamped(0, @columns - 2)
  row = y.floor().to_int_clamped(0, @rows - 2)
  (east, south) = ((x - F64(column)).clamp(0.0, 1.0), (y - F64(row)).clamp(0.0, 1.0))
  i = row * @columns + column
  upper = @heights[i] * (1.0 - east) + @heights[i + 1] * east
  lower = @heights[i + @columns] * (1.0 - east) + @heights[i + @columns + 1] * east
  upper * (1.0 - south) + lower * south
}

// Points uphill, and is as long as the slope is steep.
pub fn Relief.slope(self, target: Point) -> Point {
  (east, south) = (point(mesh, 0.0), point(0.0, mesh))
  rise = point(@at(target + east) - @at(target - east), @at(target + south) - @at(target - south))
  rise / (2.0 * mesh)
}

// The closed outlines of all that's above this level, with the high ground on their right. So they
// go clockwise round a hill, and the other way round a hollow. This is marching squares.
pub fn Relief.contours(self, level: F64) -> List<List<Point>> {
  var links = Map<Int, Link>()
  is_high = List.filled_by(@heights.size, i => @heights[i] > level and not @is_on_border(i))
  for row in 0..@rows - 1 {
    for column in 0..@columns - 1 {
      @link_cell(row * @columns + column, is_high, level, edit links)
    }
  }

  var outlines = List<List<Point>>()
  for start in links.keys() {
    var outline = List<Point>(), edge = start
    while links.swap_remove(edge) is some(link) {
      outline.push(link.at)
      edge = link.next
    }

    if outline.size >= 3 { outlines.push(outline) }
  }

  outlines
}

// A contour comes into a cell at `at`, and leaves it by the edge `next`. An edge is numbered by the
// sum of its two corners' numbers, doubled, plus one if it runs north to south.
data Link { at: Point, next: Int }

fn edge_between(a: Int, b: Int) -> Int {
  2 * (a + b) + (if (a - b).abs() == 1 { 0 } else { 1 })
}

fn Relief.link_cell(self, first: Int, is_high: [Bool], level: F64, edit links: Map<Int, Link>) {
  corners = [first, first + 1, first + @columns + 1, first + @columns]
  for i in 0..4 {
    (high, low) = (corners[i], corners[(i + 1) % 4])
    if not is_high[high] or is_high[low] { continue }

    var last_low = i + 1
    while not is_high[corners[(last_low + 1) % 4]] { last_low += 1 }
    next = edge_between(corners[last_low % 4], corners[(last_low + 1) % 4])
    links[edge_between(high, low)] = Link { at: @level_between(high, low, level), next }
  }
}

fn Relief.is_on_border(self, i: Int) -> Bool {
  not (0 < i % @columns < @columns - 1 and 0 < i / @columns < @rows - 1)
}

fn Relief.level_between(self, high: Int, low: Int, level: F64) -> Point {
  share = (@heights[high] - level) / (@heights[high] - min(@heights[low], level))
  place(high % @columns, high / @columns).mix(place(low % @columns, low / @columns), share)
}
