// How names are shown on the plan, in the index and in the download.
import test_tabs { css }
import ../../design { Design }
import ../../geometry/point { point }
import ../../geometry/polygon
import ../../naming/own_names { Way }
import ../helpers/designs { harbour_town, named, own }
import ../helpers/driving { open_index, open_with, settle }
import ../helpers/menus { download }
import ../helpers/naming { choose_at, name_at }
import ../helpers/reading { drawn, figure, index_shown, path_of, said_at, saved }
import ../helpers/svg { captioned, lettered }

with test_tabs

const inn = own("The Drowned Rat", 520, 635, :lot)
const green = own("Widows' Green", 365, 574, :park)
const avenue = own("Lamplighters Way", 315, 248, :street(Way { x: 1, y: 4 }))
const toll = own("Toll Bridge", 720, 637, :bridge)
const lost = own("Lost Meadow", 10, 890, :park)

const with_my_names = named(harbour_town, [green, inn, avenue, toll, lost])

test "the index has my streets among the page's, and then my places" {
  tab = open_with(with_my_names)
  entries = index_shown(tab)
  expect entries[99..] == ["The Drowned Rat D5", "Widows' Green C4"]
    and figure(tab, "Streets") == 99
  expect tab.texts(css(".panel h2")) == ["Not on the plan", "Places"]
  expect tab.texts(css(".index .own .name"))
    == ["Lamplighters Way", "Toll Bridge", "The Drowned Rat", "Widows' Green"]
}

test "a park and an inn are lettered and listed as places, but a scrap can't be named" {
  set_time_limit(2m)
  tab = open_with(harbour_town)
  name_at(tab, 365, 574, "Widows' Green")
  name_at(tab, 520, 635, "The Drowned Rat")
  places: List<Text> = ["The Drowned Rat", "Widows' Green"]
  expect index_shown(tab)[99..] == ["The Drowned Rat D5", "Widows' Green C4"]
  svg = download(tab)
  expect lettered(svg, "entry_name")[99..] == places
    and lettered(svg, "entry_square")[99..] == ["D5", "C4"]
  expect tab.texts(css(".own_caption")) == places and captioned(svg, "own_caption") == places
  expect figure(tab, "Streets") == 99

  tab.type("Find a street", "drowned")
  tab.click(css(".index .name"))
  ([lot], [house]) =
    (drawn(tab, ".found-ground"), drawn(tab, ".named_house")) else panic("one each")
  expect polygon.contains(lot, point(520.0, 635.0)) and polygon.contains(lot, polygon.centre(house))

  tab.click("Show all")
  test_tabs.wait(1s)
  choose_at(tab, 1135, 350)
  expect tab.is_visible("That park is too small to name. It needs 400 m² or more.")
  expect tab.count(css(".name-box")) == 0
}

test "a place is searched for and chosen like a street" {
  tab = open_with(with_my_names)
  open_index(tab)
  tab.type("Find a street", "drowned  RÂT")
  expect tab.texts(css(".index .name, .waiting, .panel p")) == ["The Drowned Rat"]
  tab.click(css(".index .name"))
  [lot] = drawn(tab, ".found-ground") else panic("one lot is picked out")
  expect polygon.contains(lot, point(520.0, 635.0)) and drawn(tab, "path.lot").has(lot)
  expect not tab.is_disabled("Show all") and tab.attribute(css(".found-square"), "x") == "450"
}

test "pointing, and the list of bridges, use my names" {
  tab = open_with(with_my_names)
  expect said_at(tab, 315, 248)[0] == "Lamplighters Way"
  expect said_at(tab, 327, 248)[0] == "A lot on Lamplighters Way"
  expect said_at(tab, 520, 635) == ["The Drowned Rat", "A lot on Duchess Avenue, 155 m²"]
  expect said_at(tab, 365, 574) == ["Widows' Green", "A park, 1,398 m², set aside for the town"]
  tab.click("Select River")
  bridges = tab.texts(css(".bridges span"))
  expect bridges.has("Toll Bridge") and not bridges.has("Puffin Bridge")
}

test "waiting names are counted while I design, and one can be removed, and brought back" {
  tab = open_with(with_my_names)
  expect tab.texts(css("[role=tab] .badge")) == ["1 waiting"]
  tab.click("Select River")
  tab.click("Remove")
  settle()
  expect tab.texts(css("[role=tab] .badge")) == ["2 waiting"]
  open_index(tab)
  expect tab.texts(css(".waiting li")) == ["Lost Meadow", "Toll Bridge"]

  tab.press_in("Remove Toll Bridge", "enter")
  settle()
  expect saved(tab).own_names().names == [green, inn, avenue, lost]
    and tab.is_focused(css(".panel section"))
  tab.click("Undo")
  settle()
  expect tab.texts(css(".waiting li")) == ["Lost Meadow", "Toll Bridge"]
}

test "on a sheet with no town, every name waits" {
  tab = open_with(named(Design {}, [inn, avenue]))
  expect index_shown(tab) == [] and tab.texts(css(".waiting li")) == [avenue.text, inn.text]
}

test "the download has the same lettering and index, without the waiting names" {
  tab = open_with(with_my_names)
  svg = download(tab)
  expect captioned(svg, "own_caption")
    == tab.texts(css(".own_caption"))
    == ["Lamplighters Way", "Toll Bridge", "The Drowned Rat", "Widows' Green"]
  expect captioned(svg, "caption").map(it => it.lower_ascii())
    == tab.texts(css(".caption")).map(it => it.lower_ascii())
  expect svg.contains(path_of(tab, ".named_house")) and svg.contains(path_of(tab, ".leader"))

  open_index(tab)
  expect lettered(svg, "entry_name") == tab.texts(css(".index .name"))
  expect lettered(svg, "entry_square") == tab.texts(css(".index .square"))
  expect lettered(svg, "entry_name own") == tab.texts(css(".index .own .name"))
  expect lettered(svg, "index_heading") == ["Places"] and not svg.contains(lost.text)
}
