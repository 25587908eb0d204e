// Works out from a drawing's layers where its streets put ink, as a browser would.
import ./drawing/ink { Ink, Layer }
import ./driving { lines_in }
import ./geometry/point { Point, distance_to_segment, point }

// A straight piece of a line, which is inked for `radius` on each side.
pub data Stroke { from: Point, to: Point, radius: F64, has_square_ends: Bool }

// As paper.css has it, every bend is round, and so is every end but an avenue's.
pub fn strokes_of(layers: [Layer], ink: Ink) -> List<Stroke> {
  var strokes = List<Stroke>()
  for layer in layers.filter(it => it.ink == ink) {
    radius = (layer.width else panic("a street has a width")) / 2.0
    for line in lines_in(layer.path) {
      is_square = layer.street == :avenue and line.first() != line.last()
      for i in 1..line.size {
        from = line[i - 1]
        strokes.push(Stroke { from, to: line[i], radius, has_square_ends: is_square })
        if is_square and i > 1 {
          strokes.push(Stroke { from, to: from, radius, has_square_ends: false })
        }
      }
    }
  }

  strokes
}

pub fn Stroke.covers(self, at: Point) -> Bool {
  is_past_end = (at - @from).dot(@to - @from) < 0.0 or (at - @to).dot(@from - @to) < 0.0
  distance_to_segment(at, @from, @to) <= @radius and not (@has_square_ends and is_past_end)
}

pub fn strokes_near(strokes: [Stroke], at: Point) -> List<Stroke> {
  strokes.filter(it => distance_to_segment(at, it.from, it.to) < it.radius + 12.0)
}

// Points all round a junction. They're nearer together than the kerb line is wide.
pub fn mesh_round(at: Point) -> List<Point> {
  List.filled_by(41 * 41, i => at + point(F64(i % 41 - 20), F64(i / 41 - 20)) * 0.4 + 0.013)
}

// Whether paving meets bare ground near this point, with no kerb line between them.
pub fn is_kerb_broken(all_pavings: [Stroke], all_casings: [Stroke], near: Point) -> Bool {
  (pavings, casings) = (strokes_near(all_pavings, near), strokes_near(all_casings, near))
  steps = [point(0.3, 0.0), point(-0.3, 0.0), point(0.0, 0.3), point(0.0, -0.3)]
  mesh_round(near).any(at => {
    not casings.any(it => it.covers(at))
      and steps.any(step => pavings.any(it => it.covers(at + step)))
  })
}
