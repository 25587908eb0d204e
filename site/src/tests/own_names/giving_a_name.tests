// How a name is given, respelled or removed, and when one is refused.
import test_tabs { BrowserTab, css, open_tab, wait }
import ../../geometry/point { point }
import ../../geometry/polygon
import ../helpers/designs { harbour_town, named, own, roundabout_town }
import ../helpers/driving { open_index, open_with, park_at, probe, probe_at, settle, stroke }
import ../helpers/menus { download }
import ../helpers/naming {
  choose_at, complaint, enter_name, is_name_box_open, name_at, name_shown, neighbours_of,
}
import ../helpers/reading { drawn, index_shown, said, said_at, saved }
import ../helpers/svg { captioned, lettered }

with test_tabs

const field = ".name-box input"

fn own_names(tab: BrowserTab) -> List<Text> { saved(tab).own_names().texts() }

test "the Name tool shows what it would name, even under a marker, and is put down once it's used" {
  tab = open_with(roundabout_town)
  tab.click("Name tool")
  expect said_at(tab, 600, 470)[0] == "A park"
  stroke(tab, [(100, 100)])
  expect tab.is_visible("There's no street, lot or park there to name.")
    and not is_name_box_open(tab)

  stroke(tab, [(600, 470)])
  expect tab.is_focused("Name this park")
  expect polygon.contains(drawn(tab, ".pointed-ground")[0], point(600.0, 470.0))
  enter_name(tab, "The Island")
  stroke(tab, [(632, 450)])
  expect not is_name_box_open(tab) and saved(tab).markers == roundabout_town.markers
  tab.click("Index")
  expect said_at(tab, 610, 470)[0] == "The Island"
}

test "with the tool in hand, a drag moves an enlarged plan, and a tap names" {
  tab = open_with(roundabout_town)
  tab.click("Zoom in")
  wait(1s)
  tab.click("Name tool")
  before = tab.bounding_box(css(".sheet"))
  stroke(tab, [(632, 450), (640, 460), (670, 480)])
  expect tab.bounding_box(css(".sheet")).x > before.x and not is_name_box_open(tab)

  wait(1s)
  tab.finger_down(css(".printed"), 600.0, 470.0)
  tab.finger_up()
  wait(1s)
  expect tab.is_visible("Name this park")
}

test "the probe names what it's on, and is still there afterwards" {
  tab = open_with(roundabout_town)
  tab.press("t")
  tab.press_in("Use the keyboard", "enter")
  expect tab.is_focused(probe)
  for key in ["shift+right", "shift+right", "shift+up", "enter"] { tab.press(key) }
  enter_name(tab, "Inn")
  expect saved(tab) == named(roundabout_town, [own("Inn", 640, 450, :lot)])
  expect tab.is_focused(probe) and tab.texts(css(".finding b")) == ["Inn"]
}

fn rename_by_keys(tab: BrowserTab, street: Str) {
  tab.type("Find a street", street)
  for key in ["tab", "enter", "tab", "enter"] { tab.press(key) }
}

test "by keyboard alone, a street with no lettering gets the longest name, and another an odd one" {
  set_time_limit(2m)
  tab = open_with(harbour_town)
  expect not tab.texts(css(".caption")).any(it => it.starts_with("Briar"))
  tab.press_in("Design", "right")
  tab.press("enter")
  rename_by_keys(tab, "Briar Row")
  long = "The Street of a Thousand Lamps"
  for (text, why) in [
    ("{long}s", "A name can have 30 characters, and this has 31."),
    ("   ", "A name needs at least one character that isn't a space."),
  ] {
    enter_name(tab, text)
    expect complaint(tab) == [why] and tab.value("Name this street") == text
  }

  enter_name(tab, long)
  odd = `Église <Row> & "Co"`
  rename_by_keys(tab, "Vine Alley")
  enter_name(tab, odd)
  tab.type("Find a street", "eglise")
  expect tab.texts(css(".index .name")) == [odd]
  tab.type("Find a street", "")
  entries = index_shown(tab)
  expect neighbours_of(entries, "{odd} C4") == ["Dyers Lane", "Elm Terrace"]
    and entries.has("{long} G1")

  svg = download(tab)
  expect tab.texts(css(".own_caption")) == captioned(svg, "own_caption") == [odd, long]
  expect lettered(svg, "entry_name own") == [odd, long] and not svg.contains("<Row>")
  expect saved(tab).with_names(harbour_town.own_names()) == harbour_town
}

test "an entry that's renamed or removed from the index stays chosen, and keeps the focus" {
  tab = open_with(named(roundabout_town, [own("Inn", 632, 450, :lot)]))
  [first, ..] = index_shown(tab) else panic("there are streets")
  tab.press_in(css(".index:first-of-type li:first-child button"), "enter")
  for key in ["tab", "enter"] { tab.press(key) }
  enter_name(tab, "Zig Zag")
  chosen = css(".index [aria-pressed=true]")
  expect tab.has_text(chosen, "Zig Zag") and tab.is_focused(chosen)

  for key in ["tab", "enter"] { tab.press(key) }
  tab.press_in("Remove name", "enter")
  settle()
  expect tab.has_text(chosen, first.cut_last(' ').0) and tab.is_focused(chosen)

  tab.click(css(".index .name", text: "Inn"))
  tab.click("Rename Inn")
  enter_name(tab, "Tavern")
  expect saved(tab) == named(roundabout_town, [own("Tavern", 632, 450, :lot)])
  expect tab.has_text(chosen, "Tavern") and tab.count(css(".found-ground")) == 1
}

test "Escape cancels, and giving, respelling and removing are each one step of Undo" {
  set_time_limit(2m)
  tab = open_with(roundabout_town)
  choose_at(tab, 632, 450)
  tab.type("Name this lot", "Never")
  tab.press("escape")
  expect not is_name_box_open(tab) and tab.is_disabled("Undo")

  for text in ["Inn", "Inn", "The Inn"] { name_at(tab, 632, 450, text) }
  choose_at(tab, 632, 450)
  expect tab.value("Name this lot") == "The Inn"
  tab.click("Remove name")
  expect saved(tab) == roundabout_town
  for expected in ["The Inn", "Inn"] {
    tab.click("Undo")
    expect own_names(tab) == [expected]
  }

  tab.click("Undo")
  expect saved(tab) == roundabout_town and tab.is_disabled("Undo")
}

test "typing replaces the present name, and no key reaches the town behind the box" {
  tab = open_with(roundabout_town)
  choose_at(tab, 600, 444)
  for key in ["g", "r", "n", "s", "t", "c", "backspace", "tab", "n", "g", "delete"] {
    tab.press(key)
  }

  expect tab.value(css(field)) == "grnst" and saved(tab) == roundabout_town
  tab.click("Confirm")
  expect own_names(tab) == ["grnst"] and tab.count(css(".tools [aria-pressed=true]")) == 0
}

test "a double click, or a stray one, leaves me typing in the box" {
  tab = open_with(roundabout_town)
  choose_at(tab, 632, 450)
  for key in ["i", "n", "n"] {
    tab.pointer_down()
    tab.pointer_up()
    tab.press(key)
  }

  expect saved(tab) == roundabout_town and is_name_box_open(tab) and tab.value(css(field)) == "inn"
}

test "the pencil is beside its entry, and the box is on the screen, whatever the window's size" {
  (width, height) = each((1440, 900), (360, 740), (740, 360))
  tab = open_with(named(roundabout_town, [own("W".repeat(30), 632, 450, :lot)]))
  tab.resize(width, height)
  tab.click("Index")
  tab.click(css(".index .own .name"))
  (row, pencil) = (tab.bounding_box(css(".index .own")), tab.bounding_box(css(".rename")))
  expect pencil.x + pencil.width <= row.x + row.width + 0.5

  tab.click(css(".rename"))
  enter_name(tab, "W".repeat(31))
  box = tab.bounding_box(css(".name-box"))
  expect 0.0 <= box.x <= F64(width) - box.width and 0.0 <= box.y <= F64(height) - box.height
}

test "the hundred and first name is refused, with the reason" {
  full = named(roundabout_town, List.filled_by(100, i => own("Lost {i}", 0, 0, :bridge)))
  tab = open_with(full)
  name_at(tab, 632, 450, "One more")
  expect complaint(tab) == ["A town can have 100 of your names. Remove one to give another."]
  expect tab.value(css(field)) == "One more" and saved(tab) == full
}

type Meanwhile = regrow | name_the_same | name_another

test "what another tab does while I type never puts my name on the wrong thing, or drops one" {
  set_time_limit(2m)
  meanwhile = each(Meanwhile.all)
  tab = open_with(roundabout_town)
  choose_at(tab, 600, 470)
  other = open_tab("/")
  other.resize(1440, 900)
  settle()
  match meanwhile {
    :regrow => other.click("Regrow")
    :name_the_same => name_at(other, 600, 470, "Theirs")
    :name_another => name_at(other, 632, 450, "Theirs")
  }

  theirs = saved(other)
  enter_name(tab, "Mine")
  if meanwhile == :name_another {
    expect own_names(tab) == ["Theirs", "Mine"]
  } else {
    expect complaint(tab)
      == ["The town has changed since you chose this. Cancel, and choose it again."]
    expect saved(tab) == theirs and tab.value(css(field)) == "Mine"
  }
}

test "another tab's new title doesn't stop my name, but its new park does" {
  set_time_limit(2m)
  is_retitled = each(true, false)
  tab = open_with(harbour_town)
  choose_at(tab, 365, 574)
  other = open_tab("/")
  other.resize(1440, 900)
  settle()
  if is_retitled { other.type("Name", "Upton") } else { park_at(other, 960, 655) }

  theirs = saved(other)
  enter_name(tab, "The Green")
  if is_retitled {
    expect name_shown(tab, 365, 574) == "The Green" and saved(tab).name == "Upton"
  } else {
    expect complaint(tab)
      == ["The town has changed since you chose this. Cancel, and choose it again."]
    expect saved(tab) == theirs and theirs.choices().size == 1
  }
}

test "Enter on a park that's too small says so, and opens no box" {
  set_time_limit(2m)
  tab = open_with(harbour_town)
  probe_at(tab, 1134, 350)
  expect said(tab) == ["A park", "202 m², too small to build on"]
  tab.press("enter")
  expect tab.is_visible("That park is too small to name. It needs 400 m² or more.")
  expect not is_name_box_open(tab) and tab.is_disabled("Undo")
}

test "ß counts as ss, both in refusing a name and in searching for one" {
  set_time_limit(2m)
  tab = open_with(harbour_town)
  name_at(tab, 315, 248, "Große Straße")
  name_at(tab, 365, 574, "GROSSE STRASSE")
  expect complaint(tab) == ["You've already given the name “Große Straße” to something else."]
  tab.press("escape")
  open_index(tab)
  tab.type("Find a street", "strasse")
  expect index_shown(tab) == ["Große Straße C2"]
}
