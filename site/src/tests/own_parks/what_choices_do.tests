// What a choice does to its block, and how it follows the town as that changes.
import test_tabs { BrowserTab, open_tab }
import ../../geometry/point { Point, point }
import ../../geometry/polygon
import ../helpers/designs { harbour_town }
import ../helpers/driving { open_with, park_at, probe_at, set_block_size, settle }
import ../helpers/menus { copy_link, download }
import ../helpers/naming { name_at }
import ../helpers/reading {
  choices_shown, drawn, figure, houses_drawn, index_shown, lots_and_parks, path_of, said_at,
}
import ../helpers/svg { centres_of_discs, lines_in }

with test_tabs

fn park_round(tab: BrowserTab, x: Int, y: Int) -> List<Point> {
  drawn(tab, "path.park").first_where(it => polygon.contains(it, point(F64(x), F64(y))))
    else panic("there's no park there")
}

fn is_in(shape: [Point], outline: [Point]) -> Bool {
  polygon.contains(outline, polygon.centre(shape))
}

fn trees_in(tab: BrowserTab, outline: [Point]) -> Int {
  centres_of_discs(path_of(tab, ".tree")).count(at => polygon.contains(outline, at))
}

fn count_in(svg: Str, class: Str) -> Int {
  path = svg.cut_text("class=\"{class}\" d=\"").1 else panic("there's no such layer")
  lines_in(path.cut('"').0).size
}

test "a block of 14 lots becomes a park, and Undo or another click brings them back" {
  set_time_limit(2m)
  tab = open_with(harbour_town)
  (index, lots, homes) = (index_shown(tab), drawn(tab, "path.lot"), houses_drawn(tab))
  park_at(tab, 520, 635)
  park = park_round(tab, 520, 635)
  expect said_at(tab, 520, 635) == ["A park", "1,991 m², chosen by you"] and trees_in(tab, park) > 9
  svg = download(tab)
  expect lots_and_parks(tab) == (1686, 10)
  expect count_in(svg, "lot") == 1686 and count_in(svg, "park") == 10
  expect drawn(tab, "path.lot") == lots.filter(it => not is_in(it, park))
  expect houses_drawn(tab) == homes.filter(it => not is_in(it, park)) and index_shown(tab) == index

  tab.click("Undo")
  settle()
  expect drawn(tab, "path.lot") == lots and tab.is_disabled("Undo")
  tab.click("Redo")
  settle()
  park_at(tab, 520, 635)
  expect drawn(tab, "path.lot") == lots and houses_drawn(tab) == homes and trees_in(tab, park) == 0
}

test "a park is built on, and the keyboard alone gives the same town" {
  set_time_limit(2m)
  tab = open_with(harbour_town)
  expect said_at(tab, 365, 574) == ["A park", "1,398 m², set aside for the town"]
  (lots, park) = (drawn(tab, "path.lot"), park_round(tab, 365, 574))
  park_at(tab, 365, 574)
  (after, homes) = (drawn(tab, "path.lot"), houses_drawn(tab))
  expect lots_and_parks(tab) == (1707, 8) and trees_in(tab, park) == 0
  expect after.filter(it => not is_in(it, park)) == lots
  for lot in after.filter(it => is_in(it, park)) { expect homes.count(it => is_in(it, lot)) == 1 }

  tab.press("escape")
  tab.press("ctrl+z")
  probe_at(tab, 364, 574)
  tab.press("p")
  settle()
  expect drawn(tab, "path.lot") == after and houses_drawn(tab) == homes
}

test "a park that's clicked twice is mine, and keeps its place and its name when a circle moves" {
  set_time_limit(2m)
  tab = open_with(harbour_town)
  (parks, trees) = (path_of(tab, "path.park"), path_of(tab, ".tree"))
  name_at(tab, 365, 574, "Widows' Green")
  for _ in 0..2 { park_at(tab, 365, 574) }
  expect path_of(tab, "path.park") == parks and path_of(tab, ".tree") == trees
  expect said_at(tab, 365, 574) == ["Widows' Green", "A park, 1,398 m², chosen by you"]
  expect choices_shown(tab) == "1 choice"

  for _ in 0..3 { tab.press_in("Circle 1 marker", "right") }
  settle()
  expect said_at(tab, 365, 574) == ["Widows' Green", "A park, 2,039 m², chosen by you"]
  expect lots_and_parks(tab) == (1629, 14) and index_shown(tab).has("Widows' Green C4")
}

test "a park is still there with larger blocks, after a reload, in a link and after Regrow" {
  set_time_limit(2m)
  tab = open_with(harbour_town)
  park_at(tab, 960, 655)
  expect lots_and_parks(tab) == (1688, 10)
  set_block_size(tab, 72)
  parks = path_of(tab, "path.park")
  expect lots_and_parks(tab) == (1435, 6) and said_at(tab, 960, 655)[1].ends_with("chosen by you")

  tab.reload()
  settle()
  expect lots_and_parks(tab) == (1435, 6) and path_of(tab, "path.park") == parks
  friend = open_tab(copy_link(tab), browser: "friend")
  settle()
  expect lots_and_parks(friend) == (1435, 6) and path_of(friend, "path.park") == parks

  tab.click("Regrow")
  settle()
  expect path_of(tab, "path.park") != parks and said_at(tab, 960, 655)[1].ends_with("chosen by you")
}

test "when two choices come to share a block the newer wins, and the older returns with its block" {
  set_time_limit(2m)
  tab = open_with(harbour_town)
  for y in [655, 615, 615] { park_at(tab, 960, y) }
  expect choices_shown(tab) == "2 choices" and figure(tab, "Lots") == 1688
  set_block_size(tab, 72)
  expect lots_and_parks(tab) == (1461, 5) and choices_shown(tab) == "2 choices"
  set_block_size(tab, 48)
  expect lots_and_parks(tab) == (1688, 10) and said_at(tab, 960, 655)[1].ends_with("chosen by you")
}

test "an inn moves across the avenue while its block is a park, which can be named" {
  set_time_limit(2m)
  tab = open_with(harbour_town)
  name_at(tab, 523, 630, "The Drowned Rat")
  inn = said_at(tab, 523, 630)
  park_at(tab, 523, 630)
  expect said_at(tab, 524, 603) == ["The Drowned Rat", "A lot on Duchess Avenue, 230 m²"]
  name_at(tab, 523, 630, "Rat Green")
  expect index_shown(tab)[99..] == ["Rat Green D5", "The Drowned Rat D5"]

  tab.click("Design")
  tab.click("Clear choices")
  settle()
  expect said_at(tab, 523, 630) == inn and inn[0] == "The Drowned Rat"
}
