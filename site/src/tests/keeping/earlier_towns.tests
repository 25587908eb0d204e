// A town that another replaces is kept in Earlier towns, until it's deleted there.
import test_tabs { BrowserTab, css, open_tab }
import ../../design { Design }
import ../../samples { Sample }
import ../helpers/designs { grid_and_circle, my_town }
import ../helpers/driving { open_with, settle }
import ../helpers/menus {
  choose_new_town, earlier_towns, link_to, reopen, shelved, store_earlier_towns,
}
import ../helpers/reading { saved }

with test_tabs

test "a new town replaces the old, and can be undone" {
  tab = open_with(grid_and_circle)
  tab.click("New town")
  tab.click("River bend")
  expect saved(tab) == Sample.meander.design()
  tab.click("New town")
  tab.click("Blank sheet")
  settle()
  expect tab.texts(css(".figures dd")) == ["0", "0", "0", "0"]
  tab.click("Undo")
  tab.click("Undo")
  expect saved(tab) == grid_and_circle
}

test "a town outlasts a link that's opened in another tab, and closed again" {
  tab = open_with(my_town)
  other = open_tab(link_to(Design { name: "Theirs" }))
  settle()
  other.close()
  for label in ["New town", "Earlier towns", "Mine"] { tab.click(label) }
  expect saved(tab) == my_town
}

type Replacement = link | link_in_new_tab | blank_sheet | surprise | sample | sample_in_new_tab

fn replace_town(tab: BrowserTab, way: Replacement) {
  match way {
    :link => tab.visit(link_to(Design { name: "Theirs" }))
    :link_in_new_tab => _ = open_tab(link_to(Design { name: "Theirs" }))
    :blank_sheet => choose_new_town(tab, "Blank sheet")
    :surprise => choose_new_town(tab, "Surprise me")
    :sample => choose_new_town(tab, "Villages")
    :sample_in_new_tab => choose_new_town(open_tab("/"), "Villages")
  }

  settle()
}

test "however towns are replaced, each that was worked on can be had back after a reload" {
  set_time_limit(2m)
  way = each(Replacement.all)
  tab = open_with(my_town)
  replace_town(tab, way)
  tab.type("Name", "Second")
  tab.press("enter")
  second = saved(tab)
  replace_town(tab, way)
  for town in [my_town, second, my_town] {
    tab.reload()
    reopen(tab, town.name)
    expect saved(tab) == town
  }
}

test "earlier towns are listed once each, latest first, without those that were only looked at" {
  tab = open_with(my_town)
  for choice in ["Blank sheet", "Villages", "Surprise me", "Surprise me"] {
    choose_new_town(tab, choice)
  }

  expect earlier_towns(tab) == ["Mine"]

  settle()
  surprise = tab.texts(css(".town_title"))[0]
  replace_town(tab, :link)
  expect earlier_towns(tab) == [surprise, "Mine"]
  reopen(tab, "Mine")
  reopen(tab, "Theirs")
  expect earlier_towns(tab) == ["Mine", surprise]
}

// The seed gives the second its name, and the third's is typed with a space.
const kelgates: List<Design> = [
  Design { ..my_town, name: "Kelgate", block_size: 40 },
  Design { ..my_town, name: "", block_size: 50 },
  Design { ..my_town, name: "Kelgate ", block_size: 60 },
]

// Replaces each of them in turn, and ends with `my_town` on the sheet.
fn open_after_kelgates() -> BrowserTab {
  tab = open_with(kelgates[0])
  for town in [kelgates[1], kelgates[2], my_town] {
    tab.visit(link_to(town))
    settle()
  }

  tab
}

test "towns that share a name are numbered from the oldest, and keep their own names" {
  tab = open_after_kelgates()
  expect earlier_towns(tab) == ["Kelgate (3)", "Kelgate (2)", "Kelgate"]
  reopen(tab, "Kelgate (2)")
  expect saved(tab) == kelgates[1] and tab.texts(css(".town_title")) == ["Kelgate"]
  expect earlier_towns(tab) == ["Mine", "Kelgate (2)", "Kelgate"]
}

fn ask_to_delete(tab: BrowserTab, title: Str) {
  choose_new_town(tab, "Earlier towns")
  tab.click("Delete {title}")
}

test "an earlier town is deleted once that's confirmed, and the rest are numbered afresh" {
  tab = open_after_kelgates()
  ask_to_delete(tab, "Kelgate (2)")
  expect tab.is_visible("Delete “Kelgate (2)” from the earlier towns?")
  tab.click("Cancel")
  expect earlier_towns(tab) == ["Kelgate (3)", "Kelgate (2)", "Kelgate"]

  ask_to_delete(tab, "Kelgate (2)")
  tab.click("Delete")
  for _ in 0..2 {
    expect earlier_towns(tab) == ["Kelgate (2)", "Kelgate"]
    expect shelved(tab) == [kelgates[2], kelgates[0]] and saved(tab) == my_town
    tab.reload()
  }
}

test "the keyboard can delete every earlier town" {
  tab = open_after_kelgates()
  for left in reverse 0..3 {
    tab.press_in("New town", "enter")
    for key in ["end", "right", "down", "enter", "tab"] { tab.press(key) }
    expect tab.is_focused("Delete")
    tab.press("enter")
    expect shelved(tab) == kelgates[..left].reversed() and tab.is_focused("New town")
  }

  tab.press("enter")
  expect tab.is_visible("Blank sheet") and not tab.is_visible("Earlier towns")
}

test "the town that was asked about is deleted, whatever another tab does meanwhile" {
  tab = open_after_kelgates()
  ask_to_delete(tab, "Kelgate (2)")
  other = open_tab("/")
  ask_to_delete(other, "Kelgate")
  other.click("Delete")
  choose_new_town(other, "Villages")
  tab.click("Delete")
  expect shelved(tab) == [my_town, kelgates[2]]
}

test "the oldest of many earlier towns can be reached on a phone" {
  tab = open_with(Design {})
  towns = List.filled_by(80, i => Design { name: "Town {i}" })
    + [Design { name: "WWWWWWWWWWWWWWWWWWWWWWWW" }, my_town]
  store_earlier_towns(tab, towns)
  tab.resize(360, 740)
  choose_new_town(tab, "Earlier towns")
  tab.focus("Town 0")
  tab.press("end")
  for item in ["Mine", "Delete Mine"].map(it => tab.bounding_box(it)) {
    expect 0.0 <= item.x <= 360.0 - item.width and 0.0 <= item.y <= 740.0 - item.height
  }
}

test "keys that are pressed at the question don't reach the town behind it" {
  tab = open_after_kelgates()
  tab.click("Select Circle 1")
  ask_to_delete(tab, "Kelgate")
  for key in ["delete", "n", "ctrl+z", "escape"] { tab.press(key) }
  expect saved(tab) == my_town and tab.count(css("dialog")) == 0 and shelved(tab)?.size == 3
  expect tab.is_visible("Remove")
}
