// People have saved towns and sent links, so a design has to go on giving the same town.
import json
import ../../design { Design }
import ../../drawing/ink
import ../../growth/plan { Plan }
import ../../rules/sheet { Spot }
import ../helpers/fingerprints { print_of, saved_town }

test "a saved design gives the same streets, names, index, lots and bridges as ever" {
  set_time_limit(2m)
  town = saved_town(each(0..45))
  expect prints_of(town.plan()) == town.prints
}

// A link that was written by hand may leave these out.
test "what a design doesn't say is filled in as it always was" {
  design = json.try_decode<Design>(`{"markers":[{"pattern":"grid","at":{"x":1,"y":2}}]}`)
  expect json.encode(design else panic("it can't be read"))
    == `{"name":"","markers":[{"pattern":"grid","at":{"x":1,"y":2},"reach":200,"angle":0}],`
      + `"shore":[],"river":[],"river_width":40,"bridges":4,"block_size":48,"crookedness":15,`
      + `"seed":1}`
}

fn prints_of(plan: Plan) -> Text {
  roads = plan.town.network.roads
  lots = plan.town.blocks.flat_map(block => copy block.lots())
  streets = roads.map(road => "{between(road.from, road.to)} {road.street.kind.name}")
  names = roads.map(road => "{between(road.from, road.to)} {road.street.name}")
  index = plan.town.index.map(entry => "{entry.name} {entry.square.label()}")
  addresses = lots.map(lot => "{ink.shape(lot.outline)} {roads[lot.road].street.name}")
  bridges = plan.bridges.map((name, it) => "{name} {between(it.from, it.to)} {it.detour else 0}")
  [
    "streets {print_of(streets.sorted())}",
    "names {print_of(names.sorted())}",
    "index {print_of(index)}",
    "lots {print_of(addresses.sorted())}",
    "bridges {print_of(bridges)}",
  ].join(", ")
}

// Nobody can see which way round a road is stored.
fn between(a: Spot, b: Spot) -> Text { ["{a.x},{a.y}", "{b.x},{b.y}"].sorted().join(" ") }
