// Proposes a use for each block.
import random { Rng }
import ../design { Design }
import ../geometry/point { Point, distance }
import ../geometry/polygon
import ../geometry/polyline
import ../rules/road { Road }
import ../rules/sheet { Spot }
import ../rules/town { Site }
import ./faces { Face, faces_of }
import ./kerbs { ground_within, plot_within }

// A block with more area than this many squares of the block size is left as a common.
const common_squares = 7.0
const garden_chance = 0.035

// A plot's corners are mitred, so outside a bend they stand back from the kerb. A right angle in an
// avenue leaves 2.7 m, and a park with a wider gap than this gets a rounded outline.
const widest_mitre = 3.0

// Chance is drawn on for one site after another, here and when they're divided into lots. So the
// faces that the draft had come first, in its order, whatever has been mended since.
pub fn sites_of(roads: [Road], draft: [Road], design: Design) -> List<Site> {
  var rng = random.stream(design.seed, 4)
  faces = faces_of(roads)
  var places = Map<(Spot, Spot), (Int, Int)>()
  for number, face in faces {
    for i, leg in face { places[(leg.start(roads), leg.end(roads))] = (number, i) }
  }

  var sites = List<Site>(), zoned = Set<Int>()
  for drafted in faces_of(draft) {
    (number, i) = places.get((drafted[0].start(draft), drafted[0].end(draft))) else {
      // It's now the countryside round an enclosed district, but for any piece that's pinched off.
      pieces = sites_in(drafted, draft, design, edit rng)
      sites.append(pieces.filter(it => not has_road_in(it.outline(), roads)))
      continue
    }

    sites.append(sites_in(faces[number][i..] + faces[number][..i], roads, design, edit rng))
    zoned.add(number)
  }

  for number, face in faces {
    if not zoned.has(number) { sites.append(sites_in(face, roads, design, edit rng)) }
  }

  sites
}

fn has_road_in(outline: [Point], roads: [Road]) -> Bool {
  roads.any(road => polygon.contains(outline, road.middle()))
}

// There are several if the face's roads pinch its ground into pieces.
fn sites_in(face: Face, roads: [Road], design: Design, edit rng: Rng) -> List<Site> {
  plot = plot_within(face, roads) else return ground_within(face, roads).map(it => Site.waste(it))

  outline = plot.outline()
  squares = polygon.area(outline) / F64(design.block_size * design.block_size)
  is_island = face.all(leg => roads[leg.road].street.kind == :roundabout)
  is_garden = rng.chance(garden_chance) and squares > 0.6
  if not (is_island or is_garden or squares > common_squares) {
    return [:building(plot, frontage_at(polygon.centre(outline), design))]
  }

  lawns_of(outline, face, roads).map(it => Site.garden(it))
}

// The outline of each park that a face's plot makes, given the plot's own outline.
pub fn lawns_of(outline: [Point], face: Face, roads: [Road]) -> List<List<Point>> {
  // The sides are tried too, since a long mitre may end beside some other kerb.
  edge = outline + polyline.resample(outline + [outline[0]], 1.0)
  is_snug = edge.all(at => face.any(leg => roads[leg.road].beyond_kerb(at) < widest_mitre))
  if is_snug { [copy outline] } else { ground_within(face, roads) }
}

// Lots are narrow in the heart of a quarter, and roomier toward its edge.
pub fn frontage_at(at: Point, design: Design) -> F64 {
  var remoteness = 1.0
  for marker in design.markers {
    remoteness = min(remoteness, distance(at, marker.at.point()) / F64(marker.reach))
  }

  8.5 + 5.5 * remoteness * remoteness
}
