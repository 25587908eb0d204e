// All that surrounds the map: its frame, grid references, scale and north arrow.
import ../geometry/point { Point, point }
import ../rules/sheet { column_letter, columns, height, rows, square_size, width }
import ./ink { Inscription, Layer }

// The paper's edges, in the map's own metres. The bottom margin is deeper, to hold the title.
pub const paper_left = -32.0
pub const paper_top = -32.0
pub const paper_width = width + 64.0
pub const paper_height = height + 104.0

const foot = height + 56.0
const scale_left = width - 262.0
const scale_step = 50.0

pub fn box(corner: Point, size: Point) -> Text {
  ink.shape([corner, corner + point(size.x, 0.0), corner + size, corner + point(0.0, size.y)])
}

pub fn grid() -> Layer {
  down = List.filled_by(columns - 1, i => {
    ink.line([point(edge(i + 1), -20.0), point(edge(i + 1), height + 20.0)])
  })

  across = List.filled_by(rows - 1, i => {
    ink.line([point(-20.0, edge(i + 1)), point(width + 20.0, edge(i + 1))])
  })

  Layer { ink: :grid_line, path: (down + across).join("") }
}

fn edge(squares: Int) -> F64 { F64(squares) * square_size }

// The margin covers whatever was drawn beyond the map's edge.
pub fn layers() -> List<Layer> {
  map = box(point(0.0, 0.0), point(width, height))
  paper = box(point(paper_left, paper_top), point(paper_width, paper_height))
  outer_frame = box(point(-20.0, -20.0), point(width + 40.0, height + 40.0))
  bars = List.filled_by(4, i => box(scale_mark(i), point(scale_step, 4.0)))
  (tip, notch, wing) =
    (point(width - 4.0, foot - 24.0), point(width - 4.0, foot - 3.0), point(7.0, 6.0))
  [
    Layer { ink: :margin, path: paper + map },
    grid(),
    Layer { ink: :frame, path: map, width: 0.7 },
    Layer { ink: :frame, path: outer_frame, width: 1.8 },
    Layer { ink: :solid, path: bars[0] + bars[2] + ink.shape([tip, notch + wing, notch]) },
    Layer {
      ink: :hollow,
      path: bars[1] + bars[3] + ink.shape([tip, notch + point(-wing.x, wing.y), notch]),
    },
  ]
}

fn scale_mark(i: Int) -> Point { point(scale_left + F64(i) * scale_step, foot - 4.0) }

pub fn inscriptions() -> List<Inscription> {
  var all = List<Inscription>()
  for column in 0..columns {
    for y in [-6.0, height + 14.5] {
      at = point(edge(column) + square_size / 2.0, y)
      all.push(Inscription { style: :reference, text: column_letter(column), at })
    }
  }

  for row in 0..rows {
    for x in [-10.0, width + 10.0] {
      at = point(x, edge(row) + square_size / 2.0 + 4.0)
      all.push(Inscription { style: :reference, text: "{row + 1}", at })
    }
  }

  for i in 0..=4 {
    text = "{F64(i) * scale_step}{if i == 4 { " m" } else { "" }}"
    all.push(Inscription { style: :scale, text, at: scale_mark(i) - point(0.0, 5.0) })
  }

  all + [Inscription { style: :reference, text: "N", at: point(width - 21.0, foot - 1.0) }]
}

pub fn title(town_title: Str) -> Inscription {
  Inscription { style: :town_title, text: town_title, at: point(-20.0, foot) }
}
