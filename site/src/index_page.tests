import test_tabs { css }
import ./design { Design }
import ./geometry/point { point }
import ./geometry/polyline
import ./samples { Sample }
import ./tests/audit/audit
import ./tests/helpers/designs { circle, grid, places }
import ./tests/helpers/driving { open_with, settle }
import ./tests/helpers/fingerprints { print_of }
import ./tests/helpers/menus { download }
import ./tests/helpers/reading { drawn, figure, index_shown, said_at, streets_drawn }
import ./tests/helpers/svg { lettered }

with test_tabs

const two_banks = Design {
  markers: [grid(430, 450, reach: 110, angle: 20), circle(720, 450, reach: 110)],
  river: places([(560, 0), (600, 900)]),
}

test "the index lists each street once, in order, with every name that's on the plan" {
  tab = open_with(two_banks)
  tab.click("Index")
  names = tab.texts(css(".index .name"))
  expect names.size == figure(tab, "Streets") and names.size > 15
  for i in 1..names.size { expect names[i - 1] < names[i] }

  // A name on the plan may have its last word shortened.
  first_words = names.map(name => name.cut(' ').0.lower_ascii())
  captions = tab.texts(css(".caption"))
  expect captions.size > 15
  expect captions.all(caption => first_words.has(caption.cut(' ').0.lower_ascii()))
}

test "each street that's looked up is on the plan, and crosses the square that the index gives" {
  tab = open_with(two_banks)
  tab.click("Index")
  paved = streets_drawn(tab)
  squares = tab.texts(css(".index .square"))
  for i, name in tab.texts(css(".index .name")) {
    tab.click(css(".index .name", text: name))
    [street] = drawn(tab, ".found-street") else panic("{name} should be in one piece")
    expect paved.has(street) or paved.has(street.reversed())
    expect polyline.resample(street, 1.0).any(at => audit.reference(at) == squares[i])

    [some(x), some(y)] = ["x", "y"].map(it => tab.attribute(css(".found-square"), it)?.to_float())
      else panic("no square")
    expect audit.reference(point(x + 75.0, y + 75.0)) == squares[i]
  }
}

test "looking a street up zooms in, and choosing it again shows the whole plan" {
  tab = open_with(two_banks)
  tab.click("Index")
  entry = css(".index li:first-child [aria-pressed]")
  expect tab.is_disabled("Show all")
  tab.click(entry)
  expect not tab.is_disabled("Show all") and tab.count(css(".found-street")) == 1
  tab.click(entry)
  expect tab.is_disabled("Show all") and tab.count(css(".found-street")) == 0
}

test "the index can be searched, and says when it has nothing to show" {
  tab = open_with(two_banks)
  tab.click("Index")
  tab.type("Find a street", " bridge")
  expect tab.count(css(".index li")) == figure(tab, "Bridges") > 0
  tab.type("Find a street", "zzz")
  expect tab.is_visible("No street here has “zzz” in its name.")
  tab.click("New town")
  tab.click("Blank sheet")
  settle()
  expect tab.is_visible("There are no streets yet. Place a grid or a circle to grow some.")
}

// The streets that are only part of a junction, and the fingerprint of an index that has them too.
const junction_streets: List<(Sample, List<Text>, Text)> = [
  (:harbour, ["Olive Row H1"], "100:2710a6cc"),
  (:meander, ["Pewter Row C5", "Sloe Lane B2", "Star Lane D6"], "121:3aa22ace"),
  (:circuses, [], "109:5821631e"),
  (:villages, ["Heather Alley G4", "Sage Close B5", "Tansy Alley B5"], "99:ee1b533b"),
]

test "a street that's all under others' paving is in neither index, and all the rest are" {
  (sample, left_out, whole_print) = each(junction_streets)
  tab = open_with(sample.design())
  entries = index_shown(tab)
  expect entries.filter(it => left_out.has(it)) == []
  expect print_of((entries + left_out).sorted()) == whole_print
  expect figure(tab, "Streets") == entries.size
  expect lettered(download(tab), "entry_name") == tab.texts(css(".index .name"))
}

test "pointing at such a street names one that's in the index" {
  tab = open_with(Sample.meander.design())
  [name, _] = said_at(tab, 373, 677) else panic("nothing is said")
  tab.click("Index")
  expect name != "Pewter Row" and tab.texts(css(".index .name")).has(name)
}
