// A town that can't be saved in Earlier towns is only replaced after a yes.
import json
import random
import test_tabs { BrowserTab, css, open_tab }
import ../../design { Design, Name }
import ../../samples { Sample }
import ../helpers/designs { harbour_town }
import ../helpers/driving { open_with, park_at, settle }
import ../helpers/menus {
  choose_new_town, earlier_towns, link_to, reopen, shelved, store_earlier_towns,
}
import ../helpers/reading { figures, saved }

with test_tabs

fn is_asking(tab: BrowserTab) -> Bool {
  settle()
  tab.count(css("dialog"), showing: "would be lost") == 1
}

test "with the storage full, River bend or a link only replaces my town if I say yes" {
  set_time_limit(2m)
  tab = open_with(harbour_town)
  park_at(tab, 520, 635)
  tab.set_storage_full(true)
  for is_link in [false, true] {
    if is_link {
      tab.visit(link_to(Sample.villages.design()))
    } else {
      choose_new_town(tab, "River bend")
    }

    expect is_asking(tab)
    tab.click("Cancel")
    for _ in 0..2 {
      settle()
      expect figures(tab) == "99 1,686 10 4" and tab.address() == "/" and not is_asking(tab)
      tab.reload()
    }
  }

  choose_new_town(tab, "River bend")
  expect is_asking(tab)
  tab.click("Replace")
  settle()
  expect figures(tab) == "118 1,396 17 6"
}

test "an untouched sample is replaced without a question" {
  tab = open_with(harbour_town)
  tab.set_storage_full(true)
  choose_new_town(tab, "River bend")
  settle()
  expect figures(tab) == "118 1,396 17 6" and not is_asking(tab)
}

fn town(name: Name) -> Design { Design { name } }

fn listed(tab: BrowserTab) -> List<Text> {
  tab.click("New town")
  has_any = tab.is_visible("Earlier towns")
  tab.press("escape")
  if has_any { earlier_towns(tab) } else { [] }
}

// The names of the towns that a reload would find in Earlier towns.
fn kept(tab: BrowserTab) -> List<Text> { (shelved(tab) else []).map(it => "{it.name}") }

// What's shown, and what a reload would find.
fn snapshot(tab: BrowserTab) -> (Text, List<Text>, Design, List<Text>) {
  (tab.value("Name"), listed(tab), saved(tab), kept(tab))
}

type Step =
  | fill_or_free
  | rename
  | reload
  | shelve_in_another_tab
  | blank_sheet
  | link
  | earlier_town

// Each town that's worth keeping here has a name of its own, and a blank sheet has none.
test "whatever I do as the storage fills and empties, I'm asked just when a town would be lost" {
  set_time_limit(5m)
  var rng = random.new(each(1, 2, 3, 4, 5, 6)), is_full = true
  tab = open_with(town("First"))
  tab.set_storage_full(is_full)
  for turn in 0..40 {
    before = snapshot(tab)
    (name, titles, _, in_storage) = before
    step = Step.all[rng.below(Step.all.size)]
    match step {
      :fill_or_free => {
        is_full = not is_full
        tab.set_storage_full(is_full)
      }
      :rename => tab.type("Name", "Mine {turn}")
      :reload => tab.reload()
      :shelve_in_another_tab => {
        towns = [town("Other {turn}")] + (shelved(tab) else [])
        store_earlier_towns(tab, towns)
        expect listed(tab) == ["Other {turn}"] + titles
      }
      :blank_sheet => choose_new_town(tab, "Blank sheet")
      :link => tab.visit(link_to(town("Theirs {turn}")))
      :earlier_town => reopen(tab, titles.last() else continue)
    }

    if step is not :blank_sheet | :link | :earlier_town { continue }

    expect is_asking(tab) == (is_full and name != "" and not in_storage.has(name))
    if not is_asking(tab) {
      expect name == "" or (tab.value("Name") != name and kept(tab).has(name))
    } else if rng.below(3) > 0 {
      tab.click("Cancel")
      expect snapshot(tab) == before
    } else {
      tab.click("Replace")
      expect tab.value("Name") != name and not listed(tab).has(name)
    }

    expect in_storage.all(it => kept(tab).has(it))
  }
}

test "a yes is only for the town that was asked about, which is kept if there's room by then" {
  tab = open_with(town("Mine"))
  tab.set_storage_full(true)
  choose_new_town(tab, "Blank sheet")
  expect is_asking(tab)
  tab.store(:local, "design", json.encode(town("Newer")))
  tab.click("Replace")
  expect is_asking(tab) and tab.has_text(css("dialog"), "Newer") and saved(tab) == town("Newer")

  tab.set_storage_full(false)
  tab.click("Replace")
  expect saved(tab).name == "" and kept(tab) == ["Newer"]
}

test "a link asks in a new tab, or after another question, but not if it's to the same town" {
  tab = open_with(town("Mine"))
  tab.set_storage_full(true)
  tab.visit(link_to(town("Mine")))
  expect not is_asking(tab)

  choose_new_town(tab, "Blank sheet")
  expect is_asking(tab)
  tab.visit(link_to(town("Theirs")))
  expect is_asking(tab)
  tab.press("escape")
  expect not is_asking(tab) and tab.value("Name") == "Mine" and tab.address() == "/"

  other = open_tab(link_to(town("Theirs")))
  expect is_asking(other) and not other.has_text(css("body"), "came from a link")
  other.click("Replace")
  expect other.value("Name") == "Theirs" and other.has_text(css("body"), "came from a link")
}
