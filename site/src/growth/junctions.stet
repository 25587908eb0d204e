// Which roads meet where.
import ../geometry/point { Point }
import ../rules/road { Road }
import ../rules/sheet { Spot }

// A road's number, and which way along it someone is going.
pub data Leg { road: Int, is_reversed: Bool }

pub fn Leg.back(self) -> Leg { Leg { road: @road, is_reversed: not @is_reversed } }

pub fn Leg.start(self, roads: [Road]) -> Spot {
  if @is_reversed { roads[@road].to } else { roads[@road].from }
}

pub fn Leg.end(self, roads: [Road]) -> Spot { @back().start(roads) }

pub fn Leg.span(self, roads: [Road]) -> Point { @end(roads).point() - @start(roads).point() }

// The legs that leave each end of a road.
pub type Junctions = Map<Spot, List<Leg>>

pub spec fn ends_at(spot: Spot, roads: [Road]) -> Int {
  roads.count(road => road.from == spot) + roads.count(road => road.to == spot)
}

pub fn junctions_of(roads: [Road]) -> Junctions {
  claim every spot, legs in result {
    legs.size == ends_at(spot, roads)
      and (every leg in legs { 0 <= leg.road < roads.size and leg.start(roads) == spot })
  }

  claim every i, road in roads {
    (result.get(road.from) is some(leaving) and leaving.has(Leg { road: i, is_reversed: false }))
      and (result.get(road.to) is some(arriving)
        and arriving.has(Leg { road: i, is_reversed: true }))
  }

  var junctions = Junctions()
  for i, road in roads {
    junctions.get_or_insert(road.from, []).push(Leg { road: i, is_reversed: false })
    junctions.get_or_insert(road.to, []).push(Leg { road: i, is_reversed: true })
  }

  junctions
}

pub fn legs_from(junctions: Junctions, spot: Spot) -> [Leg] {
  junctions.get(spot) else panic("no road ends at this spot")
}

// The roads that are left once every dead end has been cut back to its last junction.
pub fn without_dead_ends(roads: [Road]) -> List<Road> {
  claim every road in result { roads.has(road) }

  junctions = junctions_of(roads)
  var is_kept = List.filled(roads.size, true)
  for start, _ in junctions {
    var spot = start
    while legs_from(junctions, spot).filter(leg => is_kept[leg.road]) is [only] {
      is_kept[only.road] = false
      spot = only.end(roads)
    }
  }

  var kept = List<Road>()
  for i, road in roads {
    if is_kept[i] { kept.push(road) }
  }

  kept
}
