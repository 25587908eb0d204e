// The plan and its index can be downloaded.
import test_tabs { css }
import ../helpers/designs { rock_and_roll }
import ../helpers/driving { open_with, settle }
import ../helpers/reading { path_of }
import ../helpers/svg { lettered }

with test_tabs

test "a download has the plan that's shown, and its whole index" {
  tab = open_with(rock_and_roll)
  tab.click("Regrow")
  tab.click("Share")
  tab.click("Download the plan and index")
  settle()
  [file] = tab.downloads() else panic("expected one file")
  svg = file.text()
  expect file.name == "rock-roll-plan.svg" and svg.contains(">Rock &amp; &lt;Roll&gt;</text>")
  expect svg.contains(path_of(tab, "path.lot")) and svg.contains(".lot")

  tab.click("Index")
  expect lettered(svg, "entry_name") == tab.texts(css(".index .name"))
  expect lettered(svg, "entry_square") == tab.texts(css(".index .square"))
}
