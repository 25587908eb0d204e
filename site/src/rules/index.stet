// The rule that each street name is in the index exactly once, with a square that it crosses.
import ../geometry/point { Point, distance }
import ./road { Road }
import ./sheet { Square }

pub data Entry { name: Text, square: Square }

spec fn is_index_of(entries: [Entry], roads: [Road]) -> Bool {
  lists_each_once = every road in roads {
    entries.count(entry => entry.name == road.street.name) == 1
  }

  lists_each_once and has_true_squares(entries, roads)
}

pub spec fn has_true_squares(entries: [Entry], roads: [Road]) -> Bool {
  every entry in entries {
    any road in roads {
      road.street.name == entry.name and entry.square.holds_middle(road.from, road.to)
    }
  }
}

// A street is listed under the square of its road that's nearest to its point in `targets`.
pub fn index_of(roads: [Road], targets: Map<Text, Point>) -> List<Entry> {
  claim is_index_of(result, roads)
  claim every i in 1..result.size { result[i - 1].name <= result[i].name }

  var entries = List<Entry>()
  for name, road in road_for_each_name(roads, targets) {
    entries.push(Entry { name, square: Square.between(road.from, road.to) })
  }

  entries.sort_by(entry => entry.name)
  entries
}

pub fn road_for_each_name(roads: [Road], targets: Map<Text, Point>) -> Map<Text, Road> {
  claim every road in roads { result.has(road.street.name) }
  claim every name, road in result { road.street.name == name and roads.has(road) }

  var chosen = Map<Text, Road>()
  for road in roads {
    name = road.street.name
    if chosen.get(name) is some(rival) and not is_nearer(road, rival, targets.get(name)) {
      continue
    }

    chosen[name] = road
  }

  chosen
}

// A street with no target is listed by its longest road.
fn is_nearer(road: Road, rival: Road, target: Point?) -> Bool {
  at = target else return road.length() > rival.length()
  distance(road.middle(), at) < distance(rival.middle(), at)
}
