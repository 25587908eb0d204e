// The water, and the countryside round the town.
import random
import extra/perlin { Noise }
import ../geometry/point { Point, point }
import ../geometry/polyline
import ../geometry/relief { Relief }
import ../growth/terrain { Terrain }
import ../rules/sheet
import ./ink { Layer }

// Engravers showed water by lines that follow the shore, further apart as they leave it.
const ripple_depths = [3.0, 7.0, 12.5, 20.0, 30.0, 44.0, 63.0]

pub fn water(terrain: Terrain) -> List<Layer> {
  wetness = Relief(sheet.width, sheet.height, at => -terrain.dryness.at(at))
  ripples = ripple_depths.map(depth => path_of(wetness.contours(depth))).join("")
  [Layer { ink: :water, path: path_of(terrain.water) }, Layer { ink: :ripple, path: ripples }]
}

// The land rises away from the water, and its contours are hidden under the town.
pub fn hills(terrain: Terrain, seed: u32) -> Layer {
  noise = Noise { grid_spacing: 420.0, seed: u64(seed) + 2, octaves: 3, gain: 0.35 }
  height = Relief(sheet.width, sheet.height, at => {
    inland = 1.0 - (-terrain.dryness.at(at) / 130.0).exp()
    inland * (6.5 + 5.0 * noise.sample(at.x, at.y))
  })

  Layer { ink: :hill, path: List.filled_by(10, i => path_of(height.contours(F64(i + 1)))).join("") }
}

fn path_of(contours: [List<Point>]) -> Text {
  ink.shapes(contours.map(outline => polyline.simplify(outline, 0.12)))
}

pub fn woods(terrain: Terrain, seed: u32) -> Layer {
  gap = 9.0
  noise = Noise { grid_spacing: 230.0, seed: u64(seed) + 3, octaves: 2 }
  var rng = random.stream(seed, 5), path = ""
  for row in 0..(sheet.height / gap).to_int_clamped() {
    for column in 0..(sheet.width / gap).to_int_clamped() {
      at = point(F64(column) + rng.float(), F64(row) + rng.float()) * gap
      (luck, size) = (rng.float(), rng.float())
      is_country = terrain.townness.at(at) < -16.0 and terrain.dryness.at(at) > 19.0
      if is_country and noise.sample(at.x, at.y) > 0.12 + 0.35 * luck {
        path.add(ink.disc(at, 2.0 + 1.5 * size))
      }
    }
  }

  Layer { ink: :wood, path }
}
