// The town's title, which is typed in the Name field.
import test_tabs { css }
import ../helpers/designs { grid_and_circle, my_town }
import ../helpers/driving { open_with }
import ../helpers/reading { saved }

with test_tabs

test "a name goes on the plan as it's typed, and a blank one gives way to the seed's" {
  tab = open_with(grid_and_circle)
  chosen = tab.texts(css(".town_title"))
  tab.type("Name", "Much Binding")
  expect tab.texts(css(".town_title")) == ["Much Binding"]
  tab.click("Regrow")
  expect saved(tab).name == "Much Binding"
  tab.click("Undo")
  tab.type("Name", "  ")
  expect tab.texts(css(".town_title")) == chosen
}

test "a name is kept even if its field is never left" {
  tab = open_with(grid_and_circle)
  tab.type("Name", "Much Binding")
  test_tabs.wait(1s)
  tab.reload()
  expect tab.value("Name") == "Much Binding"
}

test "a name outlasts a reload straight after it's typed" {
  tab = open_with(my_town)
  tab.type("Name", "Much Binding")
  tab.reload()
  expect tab.value("Name") == "Much Binding"
}

test "all that's typed in one visit to the name is one step to undo" {
  tab = open_with(my_town)
  for name in ["U", "Up", "Upton"] { tab.type("Name", name) }
  tab.focus("Regrow")
  for name in ["Upton S", "Upton Snod"] { tab.type("Name", name) }
  tab.click("Undo")
  expect saved(tab).name == "Upton" and tab.value("Name") == "Upton"
  tab.click("Undo")
  expect saved(tab) == my_town and tab.is_disabled("Undo")
}
