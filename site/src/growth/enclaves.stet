// Finds the districts that lie in another's hollow, and that its streets don't reach.
import ../design { Design }
import ../geometry/point { Point }
import ../geometry/polygon
import ../geometry/relief { Relief }
import ../rules/road { Road }
import ../rules/sheet
import ./rim
import ./terrain { Terrain }

// An enclave's rim keeps this far from any kerb, which is further than its streets overshoot it.
const clearance = 12.0

// The districts' outlines, and the land with no other town on it.
pub data Enclaves { districts: List<List<Point>>, terrain: Terrain }

// A marker's ground may touch the town's by a neck that no street crosses, and so have no outline
// of its own. This goes by where the streets are, and gives it the ground that it would have alone.
pub fn enclaves_in(districts: [List<Point>], roads: [Road], design: Design) -> Enclaves? {
  markers = design.markers.filter(it => {
    roads.all(road => road.beyond_kerb(it.at.point()) > F64(it.reach))
      and districts.any(district => polygon.contains(district, it.at.point()))
  })

  if markers.is_empty() { return none }

  alone = Terrain(Design { ..design, markers })
  townness = Relief(sheet.width, sheet.height, at => {
    var depth = alone.townness.at(at)
    if depth < -clearance { return depth }

    for road in roads { depth = min(depth, road.beyond_kerb(at) - clearance) }
    depth
  })

  terrain = Terrain { ..alone, townness }
  outlines = rim.districts(terrain)
    .filter(outline => markers.any(it => polygon.contains(outline, it.at.point())))
  Enclaves { districts: outlines, terrain }
}
