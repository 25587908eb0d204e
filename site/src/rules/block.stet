// The rule that a block too small or thin for a lot becomes a park.
import random { Rng }
import ../geometry/point { Point }
import ../geometry/polygon
import ./lot { Lot, divide, has_room_for_lot }
import ./plot { Plot }
import ./road { Road }

// A block under either of these is an awkward scrap, even if one lot could be squeezed onto it.
const scrap_area = 400.0
const scrap_breadth = 12.0

// Why a block is a park. It's set aside by the page, or chosen by the person.
pub type Reason = too_small | too_thin | awkward | set_aside | chosen

pub type Use = built(List<Lot>) | park(Reason)

// The outline follows the kerbs.
pub data Block { outline: List<Point>, use: Use }

pub fn Block.lots(self) -> [Lot] {
  if @use is :built(lots) { lots } else { [] }
}

pub fn Block.is_park(self) -> Bool { @use is :park(_) }

spec fn is_large(outline: [Point]) -> Bool { polygon.area(outline) >= scrap_area }

spec fn is_broad(outline: [Point]) -> Bool { polygon.breadth(outline) >= scrap_breadth }

// A scrap has no lots, and the reason that's given for a park is true of it.
pub spec fn Block.keeps_rules(self, roads: [Road]) -> Bool {
  match @use {
    :built(lots) => {
      is_large(@outline)
        and is_broad(@outline)
        and has_room_for_lot(@outline)
        and lots.size > 0
        and (every lot in lots { lot.is_sound(roads) })
    }
    :park(:too_small) => not is_large(@outline)
    :park(:too_thin) => is_large(@outline) and not is_broad(@outline)
    :park(:awkward) => is_large(@outline) and is_broad(@outline)
    :park(:set_aside | :chosen) => true
  }
}

// Whether the plot isn't a scrap, and some side of it fronts a street.
pub spec fn is_buildable(plot: Plot, roads: [Road]) -> Bool {
  is_large(plot.outline()) and is_broad(plot.outline()) and Lot.of(plot, roads) is not none
}

// Makes the plot into lots that are about `frontage` wide, or else into a park.
pub fn develop(plot: Plot, roads: [Road], frontage: F64, edit rng: Rng) -> Block {
  claim result.keeps_rules(roads) and identical(result.outline, plot.outline())
  claim (result.use is :built(_)) == is_buildable(plot, roads)
  claim result.use is not :park(:set_aside | :chosen)

  outline = plot.outline()
  reason = reason_for_no_lots(outline)
  if reason == :awkward and Lot.of(plot, roads) is some(whole) {
    return Block { outline, use: :built(divide(plot, whole, roads, frontage, edit rng)) }
  }

  Block { outline, use: :park(reason) }
}

// What to say of this ground, if it gets no lots and wasn't set aside.
pub fn reason_for_no_lots(outline: [Point]) -> Reason {
  if not (polygon.area(outline) >= scrap_area) { return :too_small }
  if polygon.breadth(outline) >= scrap_breadth { :awkward } else { :too_thin }
}
