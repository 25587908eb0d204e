// Keys that are pressed in a menu or a question don't reach the town behind it.
import test_tabs { css }
import ./driving { figure, open_with, park_at, saved, settle }
import ./keeping_page { earlier_towns, start }
import ./samples { Sample }

with test_tabs

test "Delete or Backspace on a bin asks about that town, and leaves the selected marker alone" {
  set_time_limit(2m)
  key = each("delete", "backspace")
  tab = open_with(Sample.harbour.design())
  park_at(tab, 520, 635)
  start(tab, "River bend")
  settle()
  tab.click("Grid 1 marker")
  tab.click("New town")
  for arrow in ["end", "right", "down"] { tab.press(arrow) }
  expect tab.is_focused("Delete Pencombe")
  tab.press(key)
  expect saved(tab) == Sample.meander.design()
  expect tab.is_visible("Delete “Pencombe” from the earlier towns?")
  tab.click("Cancel")
  expect tab.count(css("[role=menu]")) == 0 and earlier_towns(tab) == ["Pencombe"]

  tab.click("New town")
  tab.press_in("Blank sheet", key)
  settle()
  expect saved(tab) == Sample.meander.design() and figure(tab, "Lots") == 1396
  expect tab.count(css("dialog")) == 0

  tab.press("escape")
  tab.press(key)
  settle()
  expect saved(tab).markers.size == 3 and figure(tab, "Lots") == 1002
}
