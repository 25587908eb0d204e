// What's picked out on the plan.
import ../atlas { Atlas }
import ../drawing/ink
import ../drawing/paving
import ../finding { Finding }
import ../growth/routes { routes_of }
import ../rules/sheet { square_size }

pub view EntryHighlight(town: Atlas, name: Str) {
  entry = town.gazetteer.listing_called(name) else return
  corner = entry.square.corner()

  <rect class="found-square" x={corner.x} y={corner.y} width={square_size} height={square_size}/>
  if entry.thing is :street(grown) {
    <path class="found-street" d={street_path(town, grown)}/>
  } else {
    <path class="found-ground" d={ink.shape(town.townscape().outline_of(entry.thing))}/>
  }
}

pub view FindingHighlight(town: Atlas, finding: Finding) {
  if finding.street is some(name) { <path class="pointed-street" d={street_path(town, name)}/> }
  <path class="pointed-ground" d={ink.shape(finding.outline)}/>
}

fn street_path(town: Atlas, name: Str) -> Text {
  paving.path_of(routes_of(town.townscape().roads_of(name)))
}
