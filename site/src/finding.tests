import ./drawing/drawing { Drawing }
import ./geometry/point { point }
import ./naming/gazetteer { gazetteer_of }
import ./naming/own_names { OwnNames }
import ./naming/things { Townscape }
import ./rules/block { Block }
import ./rules/index { index_of }
import ./rules/lot { Lot }
import ./tests/helpers/shapes { points, street }

fn found_at(x: F64, y: F64) -> Text? {
  roads = street("Oak Row", [(96, 0), (96, 90)])
    + street("High Street", [(0, 96), (200, 96), (1100, 96)])
    + street("Corner Cut", [(96, 90), (88, 96)])
  outline = points([(100, 100), (110, 100), (110, 125), (100, 125)])
  blocks = [
    Block { outline, use: :built([Lot { outline, front: 0, road: 1 }]) },
    Block { outline: points([(200, 100), (300, 100), (200, 108)]), use: :park(:too_thin) },
  ]
  drawing = Drawing { layers: [], captions: [] }
  index = index_of(roads.filter(it => it.street.name != "Corner Cut"), Map())
  gazetteer = gazetteer_of(OwnNames {}, Townscape { roads, blocks, index })
  town = Atlas { roads, blocks, index, bridges: Map(), gazetteer, drawing }
  find(town, point(x, y)).map(it => "{it.title}: {it.detail}")
}

expect found_at(105.0, 101.0) == "A lot on High Street: 250 m²"
expect found_at(105.0, 99.0) == "High Street: 1,100 m long, indexed at E1"
expect found_at(210.0, 103.0) == "A park: 400 m², too thin to build on"
expect found_at(500.0, 500.0) is none

// Only the nameless street is paved here.
expect found_at(90.0, 91.0) == "High Street: 1,100 m long, indexed at E1"
expect found_at(91.5, 90.0) == "Oak Row: 90 m long, indexed at A1"
