// The rule that a street is in the index only if it can be found on the plan.
import ./block { Block }
import ./road { Road }

// Whether some lot fronts the road that has this number.
pub spec fn is_fronted(number: Int, blocks: [Block]) -> Bool {
  any block in blocks {
    any lot in block.lots() { lot.road == number }
  }
}

// Whether the road's middle line, this share of the way along, is beyond every other street's kerbs.
pub fn is_in_open(road: Road, share: F64, roads: [Road]) -> Bool {
  at = road.from.point().mix(road.to.point(), share)
  0.0 <= share <= 1.0
    and roads.all(other => other.street.name == road.street.name or other.beyond_kerb(at) > 0.0)
}
