// What the page says that Enter and P will do.
import test_tabs { BrowserTab, css }
import ./driving { figures, open_with, point_to, settle }
import ./probe_page { probe_at }
import ./samples { Sample }

with test_tabs

fn said(tab: BrowserTab) -> List<Text> { tab.texts(css(".finding b, .finding span")) }

fn hint(tab: BrowserTab) -> Text { tab.texts(css(".finding small")).join("") }

test "the hint is only beside the probe's reading, and P acts there" {
  set_time_limit(2m)
  tab = open_with(Sample.harbour.design())
  tab.click("Park")
  tab.click("Use the keyboard")
  expect said(tab)[0] == "A lot on Iris Street" and hint(tab) == "Enter names it, P makes a park"
  point_to(tab, 365, 574)
  expect said(tab) == ["A park", "1,398 m², set aside for the town"] and hint(tab) == ""
  for key in ["left", "right"] { tab.press(key) }
  expect said(tab)[0] == "A lot on Iris Street" and hint(tab) == "Enter names it, P makes a park"
  tab.press("p")
  settle()
  expect figures(tab) == "99 1,682 10 4"
}

test "a scrap gets no offer to build on it or name it, and a good park gets both" {
  set_time_limit(2m)
  tab = open_with(Sample.harbour.design())
  probe_at(tab, 1134, 350)
  expect said(tab) == ["A park", "202 m², too small to build on"] and hint(tab) == ""
  tab.focus("Regrow")
  probe_at(tab, 364, 574)
  expect said(tab)[0] == "A park" and hint(tab) == "Enter names it, P builds on it"
}
