// Ways to read shapes and texts out of a path, or out of a downloaded file.
import ../../geometry/point { Point, point }

// The points of each line or shape in a path. A shape ends with its first point again.
pub fn lines_in(path: Str) -> List<List<Point>> {
  path.split('M').list()[1..].map(part => {
    line = part.replace("Z", "").split('L').list().map(parse_point)
    if part.ends_with("Z") { line + [line[0]] } else { line }
  })
}

pub fn centres_of_discs(path: Str) -> List<Point> {
  path.split('M').list()[1..].map(part => parse_point(part.cut('m').0))
}

fn parse_point(text: Str) -> Point {
  [some(x), some(y)] = text.split(' ').list().map(it => it.to_float()) else panic("not a point")
  point(x, y)
}

// The texts that have this class.
pub fn lettered(svg: Str, class: Str) -> List<Text> {
  svg.split_text("<text ")
    .list()[1..]
    .filter(it => it.cut('>').0.contains(class))
    .map(it => unescaped((it.cut('>').1 else "").cut('<').0))
}

// The texts that are set along a path, and have this class.
pub fn captioned(svg: Str, class: Str) -> List<Text> {
  svg.split_text("<text class=\"{class}")
    .list()[1..]
    .map(it => unescaped(it.cut_text("</textPath>").0.cut_last('>').1 else ""))
}

fn unescaped(xml: Str) -> Text {
  var text: Text = xml
  for (code, plain) in [("lt", "<"), ("gt", ">"), ("quot", `"`), ("#39", "'"), ("amp", "&")] {
    text = text.replace("&{code};", plain)
  }

  text
}
