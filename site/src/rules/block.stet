// The rule that a block too small or thin for a lot becomes a park.
import random { Rng }
import ../geometry/point { Point }
import ../geometry/polygon
import ./lot { Lot, divide, has_room_for_lot }
import ./plot { Plot }
import ./road { Road }

// A block under either of these is an awkward scrap, even if one lot could be squeezed onto it.
pub const scrap_area = 400.0
pub const scrap_breadth = 12.0

// Why a block is a park.
pub type Reason = too_small | too_thin | awkward | set_aside

pub type Use = built(List<Lot>) | park(Reason)

// The outline follows the kerbs.
pub data Block { outline: List<Point>, use: Use }

pub fn Block.lots(self) -> [Lot] {
  if @use is :built(lots) { lots } else { [] }
}

pub spec fn Block.keeps_rules(self, roads: [Road]) -> Bool {
  match @use {
    :built(lots) => {
      has_room_for_lot(@outline) and lots.size > 0 and (every lot in lots { lot.is_sound(roads) })
    }
    :park(_) => true
  }
}

// Makes the plot into lots that are about `frontage` wide, or else into a park.
pub fn develop(plot: Plot, roads: [Road], frontage: F64, edit rng: Rng) -> Block {
  claim result.keeps_rules(roads)
  claim (result.use is :built(_))
    == (polygon.area(result.outline) >= scrap_area
      and polygon.breadth(result.outline) >= scrap_breadth
      and Lot.of(plot, roads) is not none)

  outline = plot.outline()
  use: Use = if not (polygon.area(outline) >= scrap_area) {
    :park(:too_small)
  } else if not (polygon.breadth(outline) >= scrap_breadth) {
    :park(:too_thin)
  } else if Lot.of(plot, roads) is some(whole) {
    :built(divide(plot, whole, roads, frontage, edit rng))
  } else {
    :park(:awkward)
  }

  Block { outline, use }
}
