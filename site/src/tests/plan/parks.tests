// The parks that the page makes by itself, from scraps and awkward ground.
import test_tabs { css }
import ../../design { Design }
import ../../geometry/point { distance, point }
import ../../samples { Sample }
import ../helpers/designs { grid, harbour_town }
import ../helpers/driving { open_with }
import ../helpers/menus { download }
import ../helpers/reading { drawn, figure, path_of, said_at }
import ../helpers/svg { centres_of_discs }

with test_tabs

// Streets, lots, parks and bridges.
table figures_of(sample: Sample) -> [Int] {
  :harbour  => [99, 1700, 9, 4]
  :meander  => [118, 1396, 17, 6]
  :circuses => [109, 1856, 11, 0]
  :villages => [96, 708, 20, 2]
}

test "a place that's all paving is neither counted nor drawn as a park" {
  sample = each(Sample.harbour, Sample.meander, Sample.circuses, Sample.villages)
  tab = open_with(sample.design())
  expect ["Streets", "Lots", "Parks", "Bridges"].map(it => figure(tab, it)) == figures_of(sample)
  expect drawn(tab, "path.park").size == figure(tab, "Parks")
  expect download(tab).contains("class=\"park\" d=\"{path_of(tab, "path.park")}\"")
}

test "a scrap with ground between its kerbs is still a park" {
  expect said_at(open_with(harbour_town), 1133, 348) == ["A park", "202 m², too small to build on"]
  expect said_at(open_with(Sample.villages.design()), 739, 563)
    == ["A park", "8 m², too small to build on"]
}

test "a park whose kerbs are awkward is measured within them too" {
  expect said_at(open_with(Sample.circuses.design()), 277, 347)
    == ["A park", "1,295 m², too awkward to build on"]
}

test "a park that's narrower than its kerb line is a dot, over the streets" {
  tab = open_with(Design {
    markers: [grid(22, 0, reach: 239, angle: 3)],
    block_size: 36,
    crookedness: 0,
    seed: 0,
  })

  [dot] = centres_of_discs(path_of(tab, ".paving ~ .tiny_park")) else panic("expected one dot")
  expect distance(dot, point(228.0, 52.0)) < 1.0
  expect tab.count(css(".tiny_park ~ .paving")) == 0
  expect download(tab).contains(path_of(tab, ".tiny_park"))
}
