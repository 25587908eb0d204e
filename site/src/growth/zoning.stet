// Proposes a use for each block.
import random { Rng }
import ../design { Design }
import ../geometry/point { Point, distance }
import ../geometry/polygon
import ../rules/block { Reason, scrap_area, scrap_breadth }
import ../rules/road { Kind, Road }
import ../rules/town { Site }
import ./faces { Face, faces_of, outline_of }
import ./kerbs { plot_within }

// A block with more area than this many squares of the block size is left as a common.
const common_squares = 7.0
const garden_chance = 0.035

pub fn sites_of(roads: [Road], design: Design) -> List<Site> {
  var rng = random.stream(design.seed, 4)
  faces_of(roads).map(face => site_of(face, roads, design, edit rng))
}

fn site_of(face: Face, roads: [Road], design: Design, edit rng: Rng) -> Site {
  plot = plot_within(face, roads) else {
    outline = outline_of(face, roads)
    return :green(outline, reason_for_no_plot(outline))
  }

  outline = plot.outline()
  squares = polygon.area(outline) / F64(design.block_size * design.block_size)
  is_island = face.all(leg => roads[leg.road].street.kind == :roundabout)
  is_garden = rng.chance(garden_chance) and squares > 0.6
  if is_island or is_garden or squares > common_squares { return :green(outline, :set_aside) }
  :building(plot, frontage_at(polygon.centre(outline), design))
}

// The outline is along the middle of the roads, so it's wider than the ground by a street's width.
fn reason_for_no_plot(outline: [Point]) -> Reason {
  if polygon.area(outline) < scrap_area { return :too_small }
  is_thin = polygon.breadth(outline) < scrap_breadth + 2.0 * Kind.side_street.half_width
  if is_thin { :too_thin } else { :awkward }
}

// Lots are narrow in the heart of a quarter, and roomier toward its edge.
fn frontage_at(at: Point, design: Design) -> F64 {
  var remoteness = 1.0
  for marker in design.markers {
    remoteness = min(remoteness, distance(at, marker.at.point()) / F64(marker.reach))
  }

  8.5 + 5.5 * remoteness * remoteness
}
