// Reads the grid and the scale back from the page, as someone with a ruler would.
import test_tabs { BrowserTab, css }
import ../../design { Design }
import ../../geometry/point { Point, point }
import ../audit/audit
import ../helpers/driving { open_with }
import ../helpers/reading { drawn, position_of }

with test_tabs

// The text and the position of each piece of lettering in this style.
fn texts_in_style(tab: BrowserTab, style: Str) -> List<(Text, Point)> {
  texts = tab.texts(css("text.{style}"))
  List.filled_by(
    texts.size,
    i => (texts[i], position_of(tab, "text:nth-child({i + 1} of .{style})")),
  )
}

test "the margin's letters and numbers agree with the index's squares, and the scale is true" {
  tab = open_with(Design {})
  references = texts_in_style(tab, "reference").filter(it => it.0 != "N")
  expect references.size == 2 * (8 + 6)
  for (text, at) in references {
    expect audit.reference(at.max(point(1.0, 1.0)).min(point(1199.0, 899.0))).contains(text)
  }

  lines = drawn(tab, ".grid_line")
  expect lines[..7].map(it => it[0].x) == [150.0, 300.0, 450.0, 600.0, 750.0, 900.0, 1050.0]
  expect lines[7..].map(it => it[0].y) == [150.0, 300.0, 450.0, 600.0, 750.0]

  marks = texts_in_style(tab, "scale")
  expect marks.map(it => (it.0, it.1.x - marks[0].1.x))
    == [("0", 0.0), ("50", 50.0), ("100", 100.0), ("150", 150.0), ("200 m", 200.0)]
  bar = drawn(tab, ".solid")[0]
  expect (bar[0].x, bar[1].x) == (marks[0].1.x, marks[1].1.x)
}
