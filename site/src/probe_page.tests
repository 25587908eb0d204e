import test_tabs { css }
import ./design { Design }
import ./tests/helpers/designs { circle, harbour_town, roundabout_town }
import ./tests/helpers/driving { open_with, point_to, probe, probe_at }
import ./tests/helpers/reading { said }

with test_tabs

test "the keyboard can find out why a scrap is a park" {
  tab = open_with(harbour_town)
  probe_at(tab, 1132, 348)
  expect said(tab) == ["A park", "202 m², too small to build on"]
}

test "the keys tell what the pointer does of a park, a street, a lot and the countryside" {
  set_time_limit(2m)
  tab = open_with(roundabout_town)
  tab.click("Index")
  var readings = Set<List<Text>>()
  for (x, y) in [(600, 470), (600, 444), (600, 508), (632, 450), (600, 330)] {
    point_to(tab, x, y)
    by_pointer = said(tab)
    tab.click("Index")
    expect said(tab) == []
    probe_at(tab, x, y)
    expect said(tab) == by_pointer
    readings.add(by_pointer)
  }

  expect readings.size == 5
}

test "on an enlarged plan the probe starts in view, and stays there" {
  set_time_limit(2m)
  tab = open_with(Design { markers: [circle(200, 200, reach: 80)] })
  tab.click("Index")
  tab.click(css(".index li:first-child button"))
  tab.focus(probe)
  for presses in [0, 25] {
    for _ in 0..presses { tab.press("shift+down") }
    test_tabs.wait(500ms)
    expect tab.bounding_box(probe).overlaps(tab.bounding_box(css("main")))
  }
}
