// Ways to give and remove names on the page.
import test_tabs { BrowserTab, css }
import ./driving { settle, stroke }
import ./reading { said_at }

// Picks up the Name tool, and clicks the plan.
pub fn choose_at(tab: BrowserTab, x: Int, y: Int) {
  tab.press("t")
  stroke(tab, [(x, y)])
}

// Types into the name box, and confirms.
pub fn enter_name(tab: BrowserTab, text: Str) {
  tab.type(css(".name-box input"), text)
  tab.press("enter")
  settle()
}

pub fn name_at(tab: BrowserTab, x: Int, y: Int, text: Str) {
  choose_at(tab, x, y)
  enter_name(tab, text)
}

pub fn remove_name_at(tab: BrowserTab, x: Int, y: Int) {
  choose_at(tab, x, y)
  tab.click("Remove name")
  settle()
}

pub fn is_name_box_open(tab: BrowserTab) -> Bool { tab.count(css(".name-box")) == 1 }

pub fn complaint(tab: BrowserTab) -> List<Text> { tab.texts(css(".name-box [role=alert]")) }

pub fn name_shown(tab: BrowserTab, x: Int, y: Int) -> Text { said_at(tab, x, y)[0] }

// The names of the entries before and after this one.
pub fn neighbours_of(entries: [Text], entry: Str) -> List<Text> {
  at = entries.find(entry) else panic("{entry} isn't listed")
  [entries[at - 1], entries[at + 1]].map(it => copy it.cut_last(' ').0)
}
