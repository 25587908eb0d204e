// How the page shows names that a town already has.
import test_tabs { css }
import ./design { Design }
import ./geometry/point { point }
import ./geometry/polygon
import ./naming/own_names { Way }
import ./tests/helpers/designs { harbour_town, named, own }
import ./tests/helpers/driving { open_index, open_with, settle }
import ./tests/helpers/menus { download }
import ./tests/helpers/reading { drawn, figure, index_shown, path_of, said_at, saved }
import ./tests/helpers/svg { captioned, lettered }

with test_tabs

const inn = own("The Drowned Rat", 520, 635, :lot)
const green = own("Widows' Green", 365, 574, :park)
const avenue = own("Lamplighters Way", 315, 248, :street(Way { x: 1, y: 4 }))
const toll = own("Toll Bridge", 720, 637, :bridge)
const lost = own("Lost Meadow", 10, 890, :park)

const with_my_names = named(harbour_town, [green, inn, avenue, toll, lost])

test "the index has my streets among the page's, and then my places" {
  tab = open_with(with_my_names)
  entries = index_shown(tab)
  expect entries[99..] == ["The Drowned Rat D5", "Widows' Green C4"]
    and figure(tab, "Streets") == 99
  expect tab.texts(css(".panel h2")) == ["Not on the plan", "Places"]
  expect tab.texts(css(".index .own .name"))
    == ["Lamplighters Way", "Toll Bridge", "The Drowned Rat", "Widows' Green"]
}

test "a place is searched for and chosen like a street" {
  tab = open_with(with_my_names)
  open_index(tab)
  tab.type("Find a street", "drowned  RÂT")
  expect tab.texts(css(".index .name, .waiting, .panel p")) == ["The Drowned Rat"]
  tab.click(css(".index .name"))
  [lot] = drawn(tab, ".found-ground") else panic("one lot is picked out")
  expect polygon.contains(lot, point(520.0, 635.0)) and drawn(tab, "path.lot").has(lot)
  expect not tab.is_disabled("Show all") and tab.attribute(css(".found-square"), "x") == "450"
}

test "pointing, and the list of bridges, use my names" {
  tab = open_with(with_my_names)
  expect said_at(tab, 315, 248)[0] == "Lamplighters Way"
  expect said_at(tab, 327, 248)[0] == "A lot on Lamplighters Way"
  expect said_at(tab, 520, 635) == ["The Drowned Rat", "A lot on Duchess Avenue, 155 m²"]
  expect said_at(tab, 365, 574) == ["Widows' Green", "A park, 1,398 m², set aside for the town"]
  tab.click("Select River")
  bridges = tab.texts(css(".bridges span"))
  expect bridges.has("Toll Bridge") and not bridges.has("Puffin Bridge")
}

test "waiting names are counted while I design, and one can be removed, and brought back" {
  tab = open_with(with_my_names)
  expect tab.texts(css("[role=tab] .badge")) == ["1 waiting"]
  tab.click("Select River")
  tab.click("Remove")
  settle()
  expect tab.texts(css("[role=tab] .badge")) == ["2 waiting"]
  open_index(tab)
  expect tab.texts(css(".waiting li")) == ["Lost Meadow", "Toll Bridge"]

  tab.press_in("Remove Toll Bridge", "enter")
  settle()
  expect saved(tab).own_names().names == [green, inn, avenue, lost]
    and tab.is_focused(css(".panel section"))
  tab.click("Undo")
  settle()
  expect tab.texts(css(".waiting li")) == ["Lost Meadow", "Toll Bridge"]
}

test "on a sheet with no town, every name waits" {
  tab = open_with(named(Design {}, [inn, avenue]))
  expect index_shown(tab) == [] and tab.texts(css(".waiting li")) == [avenue.text, inn.text]
}

test "the download has the same lettering and index, without the waiting names" {
  tab = open_with(with_my_names)
  svg = download(tab)
  expect captioned(svg, "own_caption")
    == tab.texts(css(".own_caption"))
    == ["Lamplighters Way", "Toll Bridge", "The Drowned Rat", "Widows' Green"]
  expect captioned(svg, "caption").map(it => it.lower_ascii())
    == tab.texts(css(".caption")).map(it => it.lower_ascii())
  expect svg.contains(path_of(tab, ".named_house")) and svg.contains(path_of(tab, ".leader"))

  open_index(tab)
  expect lettered(svg, "entry_name") == tab.texts(css(".index .name"))
  expect lettered(svg, "entry_square") == tab.texts(css(".index .square"))
  expect lettered(svg, "entry_name own") == tab.texts(css(".index .own .name"))
  expect lettered(svg, "index_heading") == ["Places"] and not svg.contains(lost.text)
}
