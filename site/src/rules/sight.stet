// The rule that a street is in the index only if it can be found on the plan. Any other is part of
// a junction, and its name only serves to tell its roads from the rest.
import ../geometry/point { Point }
import ./block { Block }
import ./index { Entry, has_true_squares, index_of }
import ./road { Road }

// Roads are placed to the centimetre, so a search needn't go finer than that.
const finest_step = 0.01

// Whether some lot fronts the road that has this number.
pub spec fn is_fronted(number: Int, blocks: [Block]) -> Bool {
  any block in blocks {
    any lot in block.lots() { lot.road == number }
  }
}

// Whether the road's middle line, this share of the way along, is beyond every other street's
// kerbs.
pub fn is_in_open(road: Road, share: F64, roads: [Road]) -> Bool {
  at = road.from.point().mix(road.to.point(), share)
  0.0 <= share <= 1.0
    and roads.all(other => other.street.name == road.street.name or other.beyond_kerb(at) > 0.0)
}

// Looks for such a share. From under paving, it skips as far as that paving is sure to go on.
pub fn find_opening(road: Road, roads: [Road]) -> F64? {
  claim if result is some(share) { is_in_open(road, share, roads) }

  (from, to) = road.ends()
  others =
    roads.filter(it => it.beyond_kerb(from) <= road.length() and it.street.name != road.street.name)
  var share = 0.0
  loop {
    var depth = 0.0
    for other in others { depth = max(depth, -other.beyond_kerb(from.mix(to, share))) }
    if depth == 0.0 and is_in_open(road, share, roads) { return share }
    if share == 1.0 { return none }
    share = min(share + max(depth, finest_step) / road.length(), 1.0)
  }
}

pub spec fn is_in_sight(name: Text, roads: [Road], blocks: [Block]) -> Bool {
  any number, road in roads {
    road.street.name == name
      and (is_fronted(number, blocks) or find_opening(road, roads) is not none)
  }
}

pub fn index_in_sight(roads: [Road], blocks: [Block], targets: Map<Text, Point>) -> List<Entry> {
  claim every road in roads {
    result.count(entry => entry.name == road.street.name)
      == if is_in_sight(road.street.name, roads, blocks) { 1 } else { 0 }
  }

  claim has_true_squares(result, roads)
  claim every entry in result { is_in_sight(entry.name, roads, blocks) }
  claim every i in 1..result.size { result[i - 1].name <= result[i].name }

  names = names_in_sight(roads, blocks)
  index_of(roads.filter(road => names.has(road.street.name)), targets)
}

// The names of the streets that a lot fronts, or that come out from under the others somewhere.
fn names_in_sight(roads: [Road], blocks: [Block]) -> Set<Text> {
  claim every name in result { is_in_sight(name, roads, blocks) }
  claim every number, road in roads {
    if is_fronted(number, blocks) or find_opening(road, roads) is not none {
      result.has(road.street.name)
    }
  }

  fronted = fronted_roads(blocks)
  var names = Set<Text>()
  for number, road in roads {
    if fronted.has(number) { names.add(road.street.name) }
  }

  for done, road in roads {
    invariant every number, it in roads {
      if is_fronted(number, blocks) or (number < done and find_opening(it, roads) is not none) {
        names.has(it.street.name)
      }
    }

    if not names.has(road.street.name) and find_opening(road, roads) is not none {
      names.add(road.street.name)
    }
  }

  names
}

fn fronted_roads(blocks: [Block]) -> Set<Int> {
  claim every number: Int { result.has(number) == is_fronted(number, blocks) }

  var numbers = Set<Int>()
  for block in blocks {
    for lot in block.lots() { numbers.add(lot.road) }
  }

  numbers
}
