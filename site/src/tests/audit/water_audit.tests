// Checks that bridges are over the water that's drawn, and that country roads aren't.
import ../../design { Design }
import ../../drawing/landscape
import ../../geometry/point { Point, direction, distance_to_segment }
import ../../geometry/polygon
import ../../geometry/polyline
import ../../growth/terrain { Terrain }
import ../../rules/road { Kind, Road }
import ../helpers/designs { places }
import ../helpers/shapes { street }
import ../helpers/svg { lines_in }

// The water's edge is simplified and rounded to be drawn, and paving is only tried at points.
const slack = 0.3

pub fn water_faults(roads: [Road], terrain: Terrain) -> List<Text> {
  water = landscape.water(terrain).filter(it => it.ink == :water).flat_map(it => lines_in(it.path))
  roads.filter(road => road.street.kind is :bridge | :country_road).filter_map(road => {
    (name, kind) = (road.street.name, road.street.kind)
    if kind == :country_road {
      is_wet = wetness_of(road, kind.half_width - slack, water, terrain).has(true)
      return if is_wet { "{name} is over water" } else { none }
    }

    wetness = wetness_of(road, kind.half_width + slack, water, terrain)
    if not wetness.has(true) { return "{name} has no water" }

    var dry = 0.0
    for is_wet in wetness {
      dry = if is_wet { 0.0 } else { dry + road.length() / F64(wetness.size - 1) }
      if dry > 60.0 + slack { return "{name} runs over fields" }
    }

    none
  })
}

// For each quarter of a metre of the road, whether there's water within `reach` to either side.
fn wetness_of(road: Road, reach: F64, water: [List<Point>], terrain: Terrain) -> List<Bool> {
  (from, to) = road.ends()
  across = direction(from, to).perpendicular() * reach
  polyline.resample([from, to], 0.25).map(middle => {
    // No water is drawn anywhere near ground that's this dry.
    if terrain.dryness.at(middle) >= 12.0 { return false }

    // A sharp tip of water may lie between the points that are tried.
    (left, right) = (middle - across, middle + across)
    water.any(outline => outline.any(corner => distance_to_segment(corner, left, right) < 0.13))
      or List
        .filled_by(41, i => left.mix(right, F64(i) / 40.0))
        .any(at => water.count(outline => polygon.contains(outline, at)) % 2 == 1)
  })
}

// A street that goes east between these places, near a river that's from 580 to 620 m east.
fn faults_of(kind: Kind, from: Int, to: Int) -> List<Text> {
  terrain = Terrain(Design { river: places([(600, 0), (600, 900)]) })
  water_faults(street("It", [(from, 450), (to, 450)], kind: kind), terrain)
}

test "the audit notices a bridge that's dry or too long, and a road that's wet" {
  expect faults_of(:bridge, 521, 679) == [] and faults_of(:country_road, 500, 579) == []
  expect faults_of(:bridge, 500, 579) == ["It has no water"]
  expect faults_of(:bridge, 519, 630) + faults_of(:bridge, 570, 681)
    == ["It runs over fields", "It runs over fields"]
  expect faults_of(:country_road, 500, 581) == ["It is over water"]
}
