// Each street that can be seen is in the index once, with a square that it crosses.
import test_tabs { css }
import ../../geometry/point { point }
import ../../geometry/polyline
import ../../samples { Sample }
import ../audit/audit
import ../helpers/designs { two_banks, two_bridges }
import ../helpers/driving { open_with }
import ../helpers/fingerprints { print_of }
import ../helpers/menus { download }
import ../helpers/reading { drawn, figure, index_shown, position_of, said_at, streets_drawn }
import ../helpers/shapes { gap_to_line }
import ../helpers/svg { lettered }

with test_tabs

test "the index lists each street once, in order, with every name that's on the plan" {
  tab = open_with(two_banks)
  tab.click("Index")
  names = tab.texts(css(".index .name"))
  expect names.size == figure(tab, "Streets") and names.size > 15
  for i in 1..names.size { expect names[i - 1] < names[i] }

  // A name on the plan may have its last word shortened.
  first_words = names.map(name => name.cut(' ').0.lower_ascii())
  captions = tab.texts(css(".caption"))
  expect captions.size > 15
  expect captions.all(caption => first_words.has(caption.cut(' ').0.lower_ascii()))
}

test "each street that's looked up is on the plan, and crosses the square that the index gives" {
  tab = open_with(two_banks)
  tab.click("Index")
  paved = streets_drawn(tab)
  squares = tab.texts(css(".index .square"))
  for i, name in tab.texts(css(".index .name")) {
    tab.click(css(".index .name", text: name))
    [street] = drawn(tab, ".found-street") else panic("{name} should be in one piece")
    expect paved.has(street) or paved.has(street.reversed())
    expect polyline.resample(street, 1.0).any(at => audit.reference(at) == squares[i])

    [some(x), some(y)] = ["x", "y"].map(it => tab.attribute(css(".found-square"), it)?.to_float())
      else panic("no square")
    expect audit.reference(point(x + 75.0, y + 75.0)) == squares[i]
  }
}

test "each name is printed on its own street, in or beside the square that the index gives" {
  tab = open_with(two_bridges)
  tab.click("Index")
  names = tab.texts(css(".index .name"))
  for i, caption in tab.texts(css(".caption")) {
    first_word = caption.cut(' ').0.lower_ascii()
    name =
      names.first_where(it => it.cut(' ').0.lower_ascii() == first_word) else panic("not listed")
    tab.click(css(".index .name", text: name))

    link =
      tab.attribute(css("text:nth-child({i + 1} of .caption) > *"), "href") else panic("no path")
    baseline = drawn(tab, link)[0]
    middle = polyline.point_along(baseline, polyline.length(baseline) / 2.0)
    expect gap_to_line(middle, drawn(tab, ".found-street")[0]) < 3.0
    from_square = middle - position_of(tab, ".found-square") - 75.0
    expect from_square.max_abs_component() < 75.0 + 40.0
  }
}

// The streets that are only part of a junction, and the fingerprint of an index that has them too.
const junction_streets: List<(Sample, List<Text>, Text)> = [
  (:harbour, ["Olive Row H1"], "100:2710a6cc"),
  (:meander, ["Pewter Row C5", "Sloe Lane B2", "Star Lane D6"], "121:3aa22ace"),
  (:circuses, [], "109:5821631e"),
  (:villages, ["Heather Alley G4", "Sage Close B5", "Tansy Alley B5"], "99:ee1b533b"),
]

test "a street that's all under others' paving is in neither index, and all the rest are" {
  (sample, left_out, whole_print) = each(junction_streets)
  tab = open_with(sample.design())
  entries = index_shown(tab)
  expect entries.filter(it => left_out.has(it)) == []
  expect print_of((entries + left_out).sorted()) == whole_print
  expect figure(tab, "Streets") == entries.size
  expect lettered(download(tab), "entry_name") == tab.texts(css(".index .name"))
}

test "pointing at such a street names one that's in the index" {
  tab = open_with(Sample.meander.design())
  [name, _] = said_at(tab, 373, 677) else panic("nothing is said")
  tab.click("Index")
  expect name != "Pewter Row" and tab.texts(css(".index .name")).has(name)
}
