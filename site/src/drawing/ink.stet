// What a drawing is made of, and how its shapes are written as SVG paths.
import ../geometry/point { Point }
import ../rules/road { Kind }

// Each ink is a class in paper.css.
pub type Ink =
  | hill
  | wood
  | water
  | ripple
  | garden
  | lawn
  | park
  | lot
  | house
  | pale_house
  | dark_house
  | named_house
  | tree
  | casing
  | paving
  | parapet
  | tiny_park
  | grid_line
  | margin
  | frame
  | solid
  | hollow
  | leader

// `width` overrides the ink's own width of line, and `street` is set for a layer of streets.
pub data Layer { ink: Ink, path: Text, width: F64? = none, street: Kind? = none }

// Each style is a class in paper.css too.
pub type Style = reference | scale | town_title | index_heading | entry_name | entry_square

// Level text round the map: in the margin, or in the download's index.
pub data Inscription { style: Style, text: Text, at: Point }

// Tenths of a metre are finer than the closest zoom can show.
pub fn as_drawn(at: Point) -> Point { Point { x: at.x.round_to(1), y: at.y.round_to(1) } }

fn coordinates(exact: Point) -> Text {
  at = as_drawn(exact)
  "{at.x} {at.y}"
}

pub fn line(points: [Point]) -> Text { "M{points.map(coordinates).join("L")}" }

pub fn shape(corners: [Point]) -> Text {
  if corners.is_empty() { "" } else { "{line(corners)}Z" }
}

pub fn shapes(outlines: [List<Point>]) -> Text { outlines.map(it => shape(it)).join("") }

pub fn disc(centre: Point, radius: F64) -> Text {
  r = radius.round_to(1)
  "M{coordinates(centre)}m-{r} 0a{r} {r} 0 1 0 {2.0 * r} 0a{r} {r} 0 1 0 -{2.0 * r} 0"
}

expect shape([Point { x: 1.0, y: 2.26 }, Point { x: -3.0, y: 0.0 }]) == "M1 2.3L-3 0Z"
