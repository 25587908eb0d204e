// The town that's being worked on is saved in the browser.
import test_tabs { open_tab }
import ../../design { Design }
import ../helpers/designs { grid_and_circle, my_town, places }
import ../helpers/driving { open_with, settle }
import ../helpers/reading { figure, path_of, saved }

with test_tabs

type Edit = press(key: Text, target: Text) | click(Text) | enter(text: Text, field: Text)

// Each edit, and what has to be selected for it.
const edits: List<(Text, Edit)> = [
  ("Circle 1", :press("right", "Circle 1 marker")),
  ("Circle 1", :press("down", "Circle 1 reach and angle")),
  ("Circle 1", :enter("90", "Reach")),
  ("Circle 1", :enter("90", "Angle")),
  ("Circle 1", :click("Remove")),
  ("Shoreline", :click("Swap land and sea")),
  ("River", :press("delete", "River bend 1")),
  ("River", :enter("60", "Width")),
  ("River", :enter("2", "Bridges wanted")),
  ("River", :enter("Much Binding", "Name")),
  ("River", :enter("60", "Block size")),
  ("River", :enter("60", "Crookedness")),
  ("River", :click("Regrow")),
]

test "every control saves its change at once" {
  (selected, change) = each(edits)
  (shore, river) = (places([(0, 800), (1200, 800)]), places([(100, 0), (100, 900)]))
  before = Design { ..my_town, shore, river }
  tab = open_with(before)
  tab.click("Select {selected}")
  match change {
    :press(key, target) => tab.press_in(target, key)
    :click(target) => tab.click(target)
    :enter(text, field) => tab.type(field, text)
  }

  expect saved(tab) != before
}

test "two tabs share one town, and neither can undo over the other's work" {
  first = open_with(grid_and_circle)
  first.click("Regrow")
  second = open_tab("/")
  second.type("Block size", "60")
  settle()
  expect first.value("Block size") == "60" and first.is_disabled("Undo")
}

test "a saved design that makes no sense gives way to the first sample" {
  tab = open_with(grid_and_circle)
  tab.store(:local, "design", `{"block_size": 0}`)
  tab.reload()
  settle()
  expect figure(tab, "Bridges") == 4
}

test "the town can still be changed when the browser won't save it" {
  tab = open_with(grid_and_circle)
  tab.set_storage_full(true)
  before = path_of(tab, "path.lot")
  tab.click("Regrow")
  settle()
  expect path_of(tab, "path.lot") != before
}
