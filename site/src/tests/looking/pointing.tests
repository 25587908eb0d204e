// Reading about a lot, a park or a street, with the pointer or the probe.
import test_tabs { css }
import ../../design { Design }
import ../../geometry/point { distance }
import ../../geometry/polygon
import ../../geometry/polyline
import ../helpers/designs { circle, harbour_town, roundabout_town, west_circle }
import ../helpers/driving { open_with, point_to, probe, probe_at }
import ../helpers/reading { drawn, said }

with test_tabs

test "pointing at a lot tells its area, and picks out the street that it fronts" {
  tab = open_with(west_circle)
  lot = drawn(tab, "path.lot").max_by(it => polygon.area(it).to_int_clamped()) else panic("no lots")
  middle = polygon.centre(lot)
  tab.point_at(css(".printed"), middle.x, middle.y)
  expect drawn(tab, ".pointed-ground") == [lot]
  expect tab.texts(css(".finding b"))[0].starts_with("A lot on ")
  area = tab.texts(css(".finding span"))[0].replace(" m²", "").to_float() else panic("no area")
  expect area.is_near(polygon.area(lot), 4.0)
  street = drawn(tab, ".pointed-street")[0]
  expect lot.count(corner => distance(corner, polyline.nearest(street, corner)) < 7.0) >= 2

  tab.hover("Regrow")
  expect tab.count(css(".finding")) == 0
}

test "the keyboard can find out why a scrap is a park" {
  tab = open_with(harbour_town)
  probe_at(tab, 1132, 348)
  expect said(tab) == ["A park", "202 m², too small to build on"]
}

test "the keys tell what the pointer does of a park, a street, a lot and the countryside" {
  set_time_limit(2m)
  tab = open_with(roundabout_town)
  tab.click("Index")
  var readings = Set<List<Text>>()
  for (x, y) in [(600, 470), (600, 444), (600, 508), (632, 450), (600, 330)] {
    point_to(tab, x, y)
    by_pointer = said(tab)
    tab.click("Index")
    expect said(tab) == []
    probe_at(tab, x, y)
    expect said(tab) == by_pointer
    readings.add(by_pointer)
  }

  expect readings.size == 5
}

test "on an enlarged plan the probe starts in view, and stays there" {
  set_time_limit(2m)
  tab = open_with(Design { markers: [circle(200, 200, reach: 80)] })
  tab.click("Index")
  tab.click(css(".index li:first-child button"))
  tab.focus(probe)
  for presses in [0, 25] {
    for _ in 0..presses { tab.press("shift+down") }
    test_tabs.wait(500ms)
    expect tab.bounding_box(probe).overlaps(tab.bounding_box(css("main")))
  }
}
