// A corner is paved, has its kerb line, and leaves no bare paper.
import test_tabs { BrowserTab, css }
import ../../drawing/ink { Ink, Layer }
import ../../geometry/point { point }
import ../../geometry/polygon
import ../../rules/road { Kind }
import ../../samples { Sample }
import ../helpers/driving { open_with }
import ../helpers/inks { is_kerb_broken, strokes_of }
import ../helpers/menus { download }
import ../helpers/reading { drawn, path_of }

with test_tabs

fn layer_shown(tab: BrowserTab, ink: Ink, kind: Kind) -> Layer {
  selector = ".{ink.name}[data-street={kind.name}]"
  width = tab.attribute(css(selector), "stroke-width")?.to_float()
  Layer { ink, path: path_of(tab, selector), width, street: kind }
}

fn street_layers(tab: BrowserTab) -> List<Layer> {
  [Ink.casing, Ink.paving].flat_map(ink => Kind.all.map(kind => layer_shown(tab, ink, kind)))
}

test "where one avenue turns into another, the outside of the corner is paved" {
  tab = open_with(Sample.meander.design())
  avenues = strokes_of([layer_shown(tab, :paving, :avenue)], :paving)
  expect avenues.any(it => it.covers(point(221.0, 306.0)))
}

test "the kerb line goes round the corner where an avenue ends, on the page and in the download" {
  (sample, corner) = each(
    (Sample.meander, point(225.0, 307.0)),
    (Sample.meander, point(987.0, 313.0)),
    (Sample.circuses, point(333.0, 364.0)),
  )

  tab = open_with(sample.design())
  layers = street_layers(tab)
  expect not is_kerb_broken(strokes_of(layers, :paving), strokes_of(layers, :casing), corner)

  svg = download(tab)
  for it in layers {
    expect svg.contains(
      "class=\"{it.ink.name}\" d=\"{it.path}\" stroke-width=\"{it.width else 0.0}\""
    )
  }
}

test "the ground outside the corner of Crown Avenue is garden, on the page and in the download" {
  tab = open_with(Sample.meander.design())
  svg = download(tab)
  rule =
    svg.lines().first_where(it => it.contains("fill: #efe8cb")) else panic("there's no such ink")
  inks = rule.cut('{').0.split(',').list().map(it => { "path{it.trim()}" })
  expect inks.has("path.lot")
  expect inks.any(ink => {
    drawn(tab, ink).any(it => polygon.contains(it, point(217.0, 305.0)))
      and svg.contains("class=\"{ink[5..]}\" d=\"{path_of(tab, ink)}\"")
  })
}
