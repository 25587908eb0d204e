// How a choice of park or houses is made or cleared, and when one is refused.
import test_tabs { BrowserTab, css, open_tab, wait }
import ../../parks/choices { Wish }
import ../../samples { Sample }
import ../helpers/designs { choice, choosing, harbour_town, named, own, roundabout_town }
import ../helpers/driving { open_with, park_at, probe, probe_at, settle, stroke }
import ../helpers/reading { choices_shown, figure, lots_and_parks, path_of, said, said_at, saved }

with test_tabs

fn wishes(tab: BrowserTab) -> List<Wish> { saved(tab).choices().map(it => it.wish) }

fn is_in_hand(tab: BrowserTab) -> Bool { tab.attribute("Park", "aria-pressed") == "true" }

test "the Park tool stays in hand, reaches under a marker, and each click is one step of Undo" {
  set_time_limit(2m)
  tab = open_with(roundabout_town)
  tab.click("Park")
  stroke(tab, [(632, 450)])
  expect said_at(tab, 632, 450) is ["A park", detail] and detail.ends_with(" m², chosen by you")
  stroke(tab, [(600, 470)])
  expect said_at(tab, 604, 473)[0].starts_with("A lot on ")
  expect wishes(tab) == [:park, :houses] and saved(tab).markers == roundabout_town.markers

  tab.click("Undo")
  expect wishes(tab) == [:park] and is_in_hand(tab)
  tab.click("Undo")
  expect saved(tab) == roundabout_town and tab.is_disabled("Undo")
}

test "it's put down by Done, by Escape or by its key" {
  tab = open_with(roundabout_town)
  tab.press("p")
  tab.click("Done")
  stroke(tab, [(632, 450)])
  expect saved(tab) == roundabout_town
  for key in ["escape", "p"] {
    tab.press("p")
    expect is_in_hand(tab)
    tab.press(key)
    expect not is_in_hand(tab)
  }
}

test "a double click is two clicks, and doesn't enlarge the plan" {
  tab = open_with(roundabout_town)
  (sheet, lots) = (tab.bounding_box(css(".sheet")), path_of(tab, "path.lot"))
  tab.press("p")
  tab.double_click(css(".printed"))
  wait(1s)
  expect wishes(tab) == [:park] and path_of(tab, "path.lot") == lots
  expect tab.bounding_box(css(".sheet")) == sheet
  tab.click("Undo")
  expect wishes(tab) == [:houses]
}

test "a drag moves an enlarged plan, and each of two quick taps counts" {
  tab = open_with(roundabout_town)
  tab.click("Zoom in")
  wait(1s)
  tab.click("Park")
  before = tab.bounding_box(css(".sheet"))
  stroke(tab, [(632, 450), (640, 460), (670, 480)])
  wait(1s)
  moved = tab.bounding_box(css(".sheet"))
  expect moved.x > before.x and saved(tab) == roundabout_town

  for wish in [Wish.park, Wish.houses] {
    tab.finger_down(css(".printed"), 632.0, 450.0)
    tab.finger_up()
    expect wishes(tab) == [wish]
  }

  wait(1s)
  expect tab.bounding_box(css(".sheet")) == moved
}

test "the Park tool hands over to the probe" {
  tab = open_with(roundabout_town)
  tab.press("p")
  tab.press_in("Use the keyboard", "enter")
  tab.press("p")
  expect saved(tab).choices() == [choice(:houses, 600, 470)]
}

test "P on the probe makes a park or builds on one, from either panel, and picks up no tool" {
  set_time_limit(2m)
  tab = open_with(roundabout_town)
  tab.click("Index")
  probe_at(tab, 632, 450)
  tab.press("ctrl+p")
  expect saved(tab) == roundabout_town

  tab.press("p")
  settle()
  expect saved(tab) == choosing(roundabout_town, [choice(:park, 632, 450)])
  expect said(tab)[1].ends_with("chosen by you") and tab.is_focused(probe)
  expect tab.count(css(".armed")) == 0 and tab.is_visible("Find a street")

  // Shift may still be held from moving fast.
  tab.press("shift+p")
  expect saved(tab) == choosing(roundabout_town, [choice(:houses, 632, 450)])
  for _ in 0..10 { tab.press("shift+up") }
  tab.press("p")
  expect tab.is_visible("There's no lot or park there.")
  expect saved(tab) == choosing(roundabout_town, [choice(:houses, 632, 450)])
}

test "a street, the sea and the countryside are refused, and a town with my park is kept" {
  set_time_limit(2m)
  tab = open_with(harbour_town)
  for (x, y, why) in [
    (315, 248, "That's a street. Choose a lot or a park."),
    (600, 850, "There's no lot or park there."),
    (100, 100, "There's no lot or park there."),
  ] {
    expect not tab.is_visible(why)
    park_at(tab, x, y)
    expect tab.is_visible(why) and tab.is_disabled("Undo")
    test_tabs.wait(10s)
  }

  park_at(tab, 520, 635)
  for label in ["New town", "River bend"] { tab.click(label) }
  expect saved(tab) == Sample.meander.design()
  for label in ["New town", "Earlier towns", "Pencombe"] { tab.click(label) }
  settle()
  expect lots_and_parks(tab) == (1686, 10) and said_at(tab, 520, 635)[1].ends_with("chosen by you")
}

test "a scrap isn't built on, and a fifty-first choice isn't made, and the page says why" {
  set_time_limit(2m)
  full = choosing(harbour_town, List.filled_by(50, i => choice(:park, i, 0)))
  tab = open_with(full)
  park_at(tab, 1133, 348)
  expect tab.is_visible("That park is too small to build on.")
  park_at(tab, 520, 635)
  expect tab.is_visible("A town can have 50 choices of park or houses. Clear them to make more.")
  expect saved(tab) == full and tab.is_disabled("Undo") and figure(tab, "Parks") == 9
}

test "every choice is counted, applied or not, and one step of Undo clears them and nothing else" {
  plain = named(roundabout_town, [own("Inn", 632, 450, :lot)])
  chosen = choosing(plain, [choice(:park, 632, 450), choice(:park, 10, 10)])
  tab = open_with(chosen)
  parks = figure(tab, "Parks")
  expect choices_shown(tab) == "2 choices"

  tab.press_in("Clear choices", "enter")
  settle()
  expect saved(tab) == plain and figure(tab, "Parks") == parks - 1
  expect choices_shown(tab) == "0 choices" and tab.is_disabled("Clear choices")
  tab.press("ctrl+z")
  expect saved(tab) == chosen and tab.is_disabled("Undo")
}

test "two tabs that both have the tool in hand build on each other's choices" {
  set_time_limit(2m)
  first = open_with(roundabout_town)
  second = open_tab("/")
  second.resize(1440, 900)
  for tab in [first, second] { tab.press("p") }
  settle()
  stroke(first, [(632, 450)])
  stroke(second, [(600, 470)])
  expect wishes(first) == [:park, :houses]
  stroke(second, [(632, 450)])
  expect wishes(first) == [:houses, :houses] and figure(first, "Lots") == figure(second, "Lots")
}
