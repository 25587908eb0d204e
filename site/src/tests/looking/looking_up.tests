// Searching the index, and going to one of its entries.
import test_tabs { css }
import ../../design { Design }
import ../helpers/designs { circle, two_banks }
import ../helpers/driving { open_with, settle }
import ../helpers/reading { figure }

with test_tabs

test "looking a street up zooms in, and choosing it again shows the whole plan" {
  tab = open_with(two_banks)
  tab.click("Index")
  entry = css(".index li:first-child [aria-pressed]")
  expect tab.is_disabled("Show all")
  tab.click(entry)
  expect not tab.is_disabled("Show all") and tab.count(css(".found-street")) == 1
  tab.click(entry)
  expect tab.is_disabled("Show all") and tab.count(css(".found-street")) == 0
}

test "the index can be searched, and says when it has nothing to show" {
  tab = open_with(two_banks)
  tab.click("Index")
  tab.type("Find a street", " bridge")
  expect tab.count(css(".index li")) == figure(tab, "Bridges") > 0
  tab.type("Find a street", "zzz")
  expect tab.is_visible("No street here has “zzz” in its name.")
  tab.click("New town")
  tab.click("Blank sheet")
  settle()
  expect tab.is_visible("There are no streets yet. Place a grid or a circle to grow some.")
}

test "the square that's looked up is brought into view" {
  tab = open_with(Design { markers: [circle(1000, 200, reach: 100)] })
  tab.click("Index")
  tab.type("Find a street", "circus")
  tab.click(css(".index button"))
  test_tabs.wait(1s)
  (board, square) = (tab.bounding_box(css("main")), tab.bounding_box(css(".found-square")))
  expect square.width > 250.0
  expect board.x <= square.x and square.x + square.width <= board.x + board.width
  expect board.y <= square.y and square.y + square.height <= board.y + board.height
}
