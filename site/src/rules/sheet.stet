// The sheet of paper, the spots on it, and its lettered grid.
import json { Json }
import ../geometry/point { Point, point }

pub const columns = 8
pub const rows = 6
const square_centimetres = 15_000

// In metres.
pub const square_size = F64(square_centimetres) / 100.0
pub const width = F64(columns) * square_size
pub const height = F64(rows) * square_size

const max_x = columns * square_centimetres - 1
const max_y = rows * square_centimetres - 1

// A place on the sheet, in whole centimetres, so that two roads either meet there or they don't.
pub data Spot { x: Int, y: Int } where 0 <= x <= max_x, 0 <= y <= max_y

pub Spot is Json

// The nearest spot to the point, which may be off the sheet.
pub fn Spot.near(target: Point) -> Spot {
  Spot {
    x: (target.x * 100.0).round().to_int_clamped(0, max_x),
    y: (target.y * 100.0).round().to_int_clamped(0, max_y),
  }
}

pub fn Spot.point(self) -> Point { point(F64(@x) / 100.0, F64(@y) / 100.0) }

pub fn is_on_sheet(target: Point) -> Bool { 0.0 <= target.x <= width and 0.0 <= target.y <= height }

pub data Square { column: Int, row: Int } where 0 <= column < columns, 0 <= row < rows

// Whether the point halfway between two spots is in this square. Everything is doubled to keep it
// whole.
pub fn Square.holds_middle(self, a: Spot, b: Spot) -> Bool {
  size = 2 * square_centimetres
  is_in_column = @column * size <= a.x + b.x < (@column + 1) * size
  is_in_row = @row * size <= a.y + b.y < (@row + 1) * size
  is_in_column and is_in_row
}

pub fn Square.between(a: Spot, b: Spot) -> Square {
  claim result.holds_middle(a, b)

  size = 2 * square_centimetres
  Square { column: (a.x + b.x) / size, row: (a.y + b.y) / size }
}

pub fn Square.holding(target: Point) -> Square {
  Square {
    column: (target.x / square_size).floor().to_int_clamped(0, columns - 1),
    row: (target.y / square_size).floor().to_int_clamped(0, rows - 1),
  }
}

// Its north-west corner.
pub fn Square.corner(self) -> Point { point(F64(@column), F64(@row)) * square_size }

pub fn column_letter(column: Int) -> Text { "{Char('A' + u8(column))}" }

// Its reference in the index, such as "C4".
pub fn Square.label(self) -> Text { "{column_letter(@column)}{@row + 1}" }

expect Spot.near(point(-5.0, 12.346)) == Spot { x: 0, y: 1235 }
expect Square.between(Spot { x: 0, y: 0 }, Spot { x: 29_999, y: 90 }).label() == "A1"
expect Square.between(Spot { x: 0, y: 0 }, Spot { x: 30_000, y: 89_999 }).label() == "B3"
expect Square { column: 7, row: 5 }.corner() == point(1050.0, 750.0)
