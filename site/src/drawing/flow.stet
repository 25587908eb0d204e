// A picture of the field: a little cross at each point, along the ways that streets would run.
import ../design { Design }
import ../geometry/point { point }
import ../growth/field { Field }
import ../growth/terrain { Terrain }
import ../rules/sheet
import ./ink

const gap = 25.0

// The longer arm of each cross is the one that the blocks lie along.
pub fn crosses(design: Design, terrain: Terrain) -> Text {
  if design.markers.is_empty() and design.shore.is_empty() and design.river.is_empty() { return "" }

  field = Field(design, terrain.dryness)
  var path = ""
  for row in 0..(sheet.height / gap).to_int_clamped() {
    for column in 0..(sheet.width / gap).to_int_clamped() {
      at = (point(F64(column), F64(row)) + 0.5) * gap
      if terrain.dryness.at(at) < 0.0 { continue }

      along = field.way(at, field.grain(at))
      for arm in [along * 10.0, along.perpendicular() * 4.0] {
        path.add(ink.line([at - arm, at + arm]))
      }
    }
  }

  path
}
