// Works out from a drawing's layers where its streets put ink, as a browser would.
import ../../drawing/ink { Ink, Layer }
import ../../geometry/point { Point, distance_to_segment, point }
import ./svg { lines_in }

// A straight piece of a line, which is inked for `radius` on each side.
pub data Stroke { from: Point, to: Point, radius: F64, shape: Shape }

// A bend has no length, and fills the gap between two square-ended pieces.
pub type Shape = round_ended | square_ended | bend(before: Point, after: Point)

// As paper.css has it, every bend is round, and so is every end but an avenue's.
pub fn strokes_of(layers: [Layer], ink: Ink) -> List<Stroke> {
  var strokes = List<Stroke>()
  for layer in layers.filter(it => it.ink == ink) {
    radius = (layer.width else panic("a street has a width")) / 2.0
    for line in lines_in(layer.path) {
      is_square = layer.street == :avenue and line.first() != line.last()
      for i in 1..line.size {
        from = line[i - 1]
        shape: Shape = if is_square { :square_ended } else { :round_ended }
        strokes.push(Stroke { from, to: line[i], radius, shape })
        if is_square and i > 1 {
          strokes.push(Stroke { from, to: from, radius, shape: :bend(line[i - 2], line[i]) })
        }
      }
    }
  }

  strokes
}

pub fn Stroke.covers(self, at: Point) -> Bool {
  if distance_to_segment(at, @from, @to) > @radius { return false }

  match @shape {
    :round_ended => true
    :square_ended => not is_past(at, @from, @to) and not is_past(at, @to, @from)
    :bend(before, after) => is_past(at, before, @from) and is_past(at, after, @from)
  }
}

fn is_past(at: Point, from: Point, to: Point) -> Bool { (at - to).dot(to - from) > 0.0 }

pub fn strokes_near(strokes: [Stroke], at: Point) -> List<Stroke> {
  strokes.filter(it => distance_to_segment(at, it.from, it.to) < it.radius + 12.0)
}

// Points all round a junction. They're nearer together than the kerb line is wide.
pub fn mesh_round(at: Point) -> List<Point> {
  List.filled_by(41 * 41, i => at + point(F64(i % 41 - 20), F64(i / 41 - 20)) * 0.4 + 0.013)
}

// Whether paving meets bare ground near this point, with no kerb line between them.
pub fn is_kerb_broken(all_pavings: [Stroke], all_casings: [Stroke], near: Point) -> Bool {
  (pavings, casings) = (strokes_near(all_pavings, near), strokes_near(all_casings, near))
  steps = [point(0.3, 0.0), point(-0.3, 0.0), point(0.0, 0.3), point(0.0, -0.3)]
  mesh_round(near).any(at => {
    not casings.any(it => it.covers(at))
      and steps.any(step => pavings.any(it => it.covers(at + step)))
  })
}
