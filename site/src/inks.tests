// Works out from a drawing's layers where its streets put ink, as a browser would.
import ./drawing/ink { Ink, Layer }
import ./driving { lines_in }
import ./geometry/point { Point, distance_to_segment }

// A straight piece of a line, which is inked for `radius` on each side.
pub data Stroke { from: Point, to: Point, radius: F64, has_square_ends: Bool }

// As paper.css has it, every bend is round, and so is every end but an avenue's.
pub fn strokes_of(layers: [Layer], ink: Ink) -> List<Stroke> {
  var strokes = List<Stroke>()
  for layer in layers.filter(it => it.ink == ink) {
    radius = (layer.width else panic("a street has a width")) / 2.0
    for line in lines_in(layer.path) {
      is_square = layer.street == :avenue and line.first() != line.last()
      for i in 1..line.size {
        from = line[i - 1]
        strokes.push(Stroke { from, to: line[i], radius, has_square_ends: is_square })
        if is_square and i > 1 {
          strokes.push(Stroke { from, to: from, radius, has_square_ends: false })
        }
      }
    }
  }

  strokes
}

pub fn Stroke.covers(self, at: Point) -> Bool {
  is_past_end = (at - @from).dot(@to - @from) < 0.0 or (at - @to).dot(@from - @to) < 0.0
  distance_to_segment(at, @from, @to) <= @radius and not (@has_square_ends and is_past_end)
}
