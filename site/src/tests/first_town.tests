// The example that README.md opens with.
import test_tabs { css, open_tab }
import ./helpers/driving { settle, stroke }
import ./helpers/menus { choose_new_town }
import ./helpers/reading { drawn, figure, figures, index_shown }

with test_tabs

test "a circle, a grid and a river make a first town, whatever is left to chance" {
  set_time_limit(2m)
  tab = open_tab("/")
  tab.resize(1440, 900)
  settle()
  expect figures(tab) == "99 1,700 9 4" and tab.texts(css(".town_title")) == ["Pencombe"]

  choose_new_town(tab, "Blank sheet")
  settle()
  expect figures(tab) == "0 0 0 0"
  for (tool, x) in [("Circle", 450), ("Grid", 750)] {
    tab.click(tool)
    stroke(tab, [(x, 450)])
  }

  tab.click("River")
  tab.click("Place it for me")
  for _ in 0..4 {
    settle()
    expect 40 <= figure(tab, "Streets") <= 70 and 500 <= figure(tab, "Lots") <= 600
    expect figure(tab, "Bridges") > 1 and drawn(tab, ".paving[data-street=roundabout]").size == 1
    tab.click("Regrow")
  }

  settle()
  expect index_shown(tab).size == figure(tab, "Streets")
}
