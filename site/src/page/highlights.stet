// What's picked out on the plan.
import ../atlas { Atlas }
import ../drawing/paving
import ../growth/labels { routes_of }
import ../rules/sheet { square_size }

pub view StreetHighlight(town: Atlas, name: Str) {
  entry = town.index.first_where(it => it.name == name) else return
  corner = entry.square.corner()
  roads = town.roads.filter(road => road.street.name == name)

  <rect class="found-square" x={corner.x} y={corner.y} width={square_size} height={square_size}/>
  <path class="found-street" d={paving.path_of(routes_of(roads))}/>
}
