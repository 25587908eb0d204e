// Ways to use links, Share, New town and Earlier towns.
import codec
import json
import test_tabs { BrowserTab, css }
import ../../design { Design }
import ../../shelf { Shelf }
import ./driving { open_with, settle }

pub fn link_to(design: Design) -> Text { "/#town={codec.base64_url(json.encode(design))}" }

// Copies a link by the Share menu, and gives the address to open it at.
pub fn copy_link(tab: BrowserTab) -> Text {
  tab.click("Share")
  tab.click("Copy a link to this town")
  fragment = (tab.copied() else "").cut('#').1 else panic("the link has no town in it")
  "/#{fragment}"
}

pub fn download(tab: BrowserTab) -> Text {
  tab.click("Share")
  tab.click("Download the plan and index")
  settle()
  [file] = tab.downloads() else panic("expected one file")
  file.text()
}

pub fn choose_new_town(tab: BrowserTab, choice: Str) {
  tab.click("New town")
  tab.click(choice)
}

pub fn reopen(tab: BrowserTab, name: Str) {
  choose_new_town(tab, "Earlier towns")
  tab.click(css("[role=menuitem]", text: name))
}

// The titles that the menu lists.
pub fn earlier_towns(tab: BrowserTab) -> List<Text> {
  choose_new_town(tab, "Earlier towns")
  titles = tab.texts(css(".earlier-town > :first-child"))
  for _ in 0..2 { tab.press("escape") }
  titles
}

// The earlier towns that a reload would find.
pub fn shelved(tab: BrowserTab) -> List<Design>? {
  json.try_decode<Shelf>(try tab.stored(:local, "shelf"))?.towns
}

// Replaces what's saved there, as another tab might.
pub fn store_earlier_towns(tab: BrowserTab, take towns: List<Design>) {
  tab.store(:local, "shelf", json.encode(Shelf { towns }))
}

pub fn open_by_link(design: Design) -> BrowserTab {
  tab = open_with(Design {})
  tab.visit(link_to(design))
  settle()
  tab
}
