// The rule that the streets form one connected network.
import ./road { Road }
import ./sheet { Spot }

pub type Network { pub readonly roads: List<Road> = [], junctions: Set<Spot> = Set() }
  // Each road but the first meets one that's listed before it.
  claim every later in 1..@roads.size {
    any earlier in 0..later { @roads[later].meets(@roads[earlier]) }
  }
  // The junctions are the ends of the roads.
  claim every road in @roads { @junctions.has(road.from) and @junctions.has(road.to) }
  claim every spot in @junctions {
    any road in @roads { road.from == spot or road.to == spot }
  }

// Adds the road if it's the first, or if it meets one that's there.
fn Network.join(edit self, road: Road) -> Bool {
  claim result == (old @roads.is_empty() or (any other in old @roads { road.meets(other) }))
  claim @roads == if result { old @roads + [road] } else { old @roads }

  if not (@roads.is_empty() or @junctions.has(road.from) or @junctions.has(road.to)) {
    return false
  }

  @roads.push(road)
  @junctions.add(road.from)
  @junctions.add(road.to)
  true
}

// The first of these roads, and exactly those that can be reached from it.
pub fn Network.new(roads: [Road]) -> Network {
  claim result.roads.first() == roads.first()
  claim every road in result.roads { roads.has(road) }
  claim every road in roads {
    result.roads.has(road) or (every kept in result.roads { not road.meets(kept) })
  }

  var network = Network {}
  var waiting: List<Road> = roads
  loop {
    invariant every road in waiting { roads.has(road) }
    invariant every road in roads { network.roads.has(road) or waiting.has(road) }

    unjoined = network.join_all(waiting)
    if unjoined.size == waiting.size { return network }
    waiting = unjoined
  }
}

// Tries each road once, and returns those that didn't join.
fn Network.join_all(edit self, roads: [Road]) -> List<Road> {
  claim @roads.first() == (old @roads.first() else roads.first())
  claim every road in @roads { (old @roads).has(road) or roads.has(road) }
  claim every road in old @roads { @roads.has(road) }
  claim every road in result { roads.has(road) }
  claim every road in roads { @roads.has(road) or result.has(road) }
  claim if result.size == roads.size {
    every road in result {
      every kept in @roads { not road.meets(kept) }
    }
  }

  var unjoined = List<Road>()
  for at, road in roads {
    invariant if unjoined.size == at {
      @roads == old @roads
        and (every left in unjoined {
          every kept in @roads { not left.meets(kept) }
        })
    }

    invariant @roads.first() == (old @roads.first() else roads[..at].first())

    if not @join(road) { unjoined.push(road) }
  }

  unjoined
}

// A network can't be cut in two. However the spots are shared between two sides, if no road goes
// from one side to the other, then every road is on the same side as the first.
pub proof fn is_all_one_piece(network: Network, one_side: Set<Spot>, index: Int) {
  require every road in network.roads { one_side.has(road.from) == one_side.has(road.to) }
  require 0 <= index < network.roads.size
  claim one_side.has(network.roads[index].from) == one_side.has(network.roads[0].from)

  prove every earlier in 0..index {
    one_side.has(network.roads[earlier].from) == one_side.has(network.roads[0].from)
  } by {
    is_all_one_piece(network, one_side, earlier)
  }
}
