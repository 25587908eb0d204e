// A town that can't be saved in Earlier towns is only replaced after a yes.
import test_tabs { BrowserTab, css }
import ./driving { figures, open_with, park_at, saved, settle }
import ./keeping_page { link_to, start }
import ./samples { Sample }

with test_tabs

fn is_asking(tab: BrowserTab) -> Bool { tab.count(css("dialog"), showing: "would be lost") == 1 }

test "with the storage full, River bend or a link only replaces my town if I say yes" {
  set_time_limit(2m)
  tab = open_with(Sample.harbour.design())
  park_at(tab, 520, 635)
  tab.set_storage_full(true)
  for is_link in [false, true] {
    if is_link { tab.visit(link_to(Sample.villages.design())) } else { start(tab, "River bend") }
    expect is_asking(tab)
    tab.click("Cancel")
    for _ in 0..2 {
      settle()
      expect figures(tab) == "99 1,686 10 4" and tab.address() == "/" and not is_asking(tab)
      tab.reload()
    }
  }

  start(tab, "River bend")
  tab.click("Replace")
  settle()
  expect figures(tab) == "118 1,396 17 6"
}

test "an untouched sample is replaced without a question" {
  tab = open_with(Sample.harbour.design())
  tab.set_storage_full(true)
  start(tab, "River bend")
  settle()
  expect figures(tab) == "118 1,396 17 6" and not is_asking(tab)
}
