// Which thing each name is on as the town changes, and when it has to wait.
import test_tabs { BrowserTab, css, open_tab }
import ../../samples { Sample }
import ../helpers/designs { harbour_town, named, own }
import ../helpers/driving { open_index, open_with, point_to, set_block_size, settle }
import ../helpers/menus { copy_link, download }
import ../helpers/naming {
  choose_at, complaint, name_at, name_shown, neighbours_of, remove_name_at,
}
import ../helpers/reading { drawn, figure, figures, index_shown, said_at, saved }

with test_tabs

fn waiting(tab: BrowserTab) -> List<Text> {
  open_index(tab)
  tab.texts(css(".waiting li"))
}

fn remove_river(tab: BrowserTab) {
  for label in ["Design", "Select River", "Remove"] { tab.click(label) }
  settle()
}

test "Regent Avenue becomes Lamplighters Way, and nothing else changes" {
  set_time_limit(2m)
  tab = open_with(harbour_town)
  before = index_shown(tab)
  name_at(tab, 315, 248, "  Lamplighters   Way ")
  after = index_shown(tab)
  expect neighbours_of(after, "Lamplighters Way C2") == ["Kingfisher Embankment", "Larch Lane"]
  expect after.filter(it => it != "Lamplighters Way C2")
    == before.filter(it => it != "Regent Avenue C2")
  expect figures(tab) == "99 1,700 9 4" and after.size == 99
  expect name_shown(tab, 327, 248) == "A lot on Lamplighters Way"

  tab.click("Undo")
  settle()
  expect index_shown(tab) == before
  tab.click("Redo")
  settle()
  remove_name_at(tab, 315, 248)
  expect index_shown(tab) == before and saved(tab) == harbour_town
}

test "confirming a street's name makes it mine" {
  set_time_limit(2m)
  tab = open_with(harbour_town)
  choose_at(tab, 315, 248)
  tab.press("enter")
  remove_river(tab)
  expect name_shown(tab, 315, 248) == "Regent Avenue"
  remove_name_at(tab, 315, 248)
  expect name_shown(tab, 315, 248) == "Alderman Avenue"
}

test "the page's street gives up its name to mine, and has it back when I remove mine" {
  set_time_limit(2m)
  tab = open_with(harbour_town)
  before = index_shown(tab)
  name_at(tab, 488, 668, "tin street")
  after = index_shown(tab)
  expect neighbours_of(after, "tin street D5") == ["Thistle Crescent", "Tulip Street"]
  spare = name_shown(tab, 451, 650)
  expect after.filter(it => not before.has(it)) == ["{spare} D5", "tin street D5"]
  expect before.filter(it => not after.has(it)) == ["Bee Street D5", "Tin Street D5"]

  name_at(tab, 365, 574, "TÍN STREET")
  expect complaint(tab) == ["You've already given the name “tin street” to something else."]
  expect tab.value("Name this park") == "TÍN STREET"
  tab.press("escape")
  remove_name_at(tab, 488, 668)
  expect index_shown(tab) == before

  // A street at H1 that's only part of a junction grew with this name.
  name_at(tab, 488, 668, "Olive Row")
  expect said_at(tab, 488, 668) == ["Olive Row", "77 m long, indexed at D5"]
  expect index_shown(tab).filter(it => it.starts_with("Olive")) == ["Olive Row D5"]
  tab.click(css(".index .name", text: "Olive Row"))
  expect drawn(tab, ".found-street") is [street] and street.all(at => at.x < 600.0)
}

test "names follow their things when a circle is moved, and come back with it" {
  set_time_limit(2m)
  tab = open_with(harbour_town)
  given = [
    (176, 417, "Fishgut Lane"), (720, 637, "Toll Bridge"), (365, 574, "Widows' Green"),
    (520, 635, "The Drowned Rat"),
  ]
  for (x, y, name) in given { name_at(tab, x, y, name) }
  before = saved(tab)
  for _ in 0..3 { tab.press_in("Circle 1 marker", "right") }
  settle()
  expect saved(tab).markers[0].at.x == 380 and saved(tab).own_names() == before.own_names()
  expect said_at(tab, 191, 431) is ["Fishgut Lane", detail] and detail.starts_with("204 m long")
  expect name_shown(tab, 176, 417).ends_with(" Crescent")
  expect name_shown(tab, 708, 693) == "Toll Bridge"
    and name_shown(tab, 520, 635) == "The Drowned Rat"
  expect said_at(tab, 445, 527) is ["Widows' Green", about] and about.contains(" 1,488 m²")

  tab.hover("Circle 1 marker")
  tab.pointer_down()
  point_to(tab, 350, 390)
  tab.pointer_up()
  settle()
  expect saved(tab) == before
  for (x, y, name) in given { expect name_shown(tab, x, y) == name }
}

test "Regrow keeps my names, and settles them afresh" {
  inn = own("Inn", 520, 635, :lot)
  tab = open_with(named(harbour_town, [inn]))
  tab.click("Regrow")
  settle()
  expect saved(tab).own_names().names == [inn] and tab.texts(css(".own_caption")) == ["Inn"]
}

test "of two names that want one street, the further waits, even in a link, and then returns" {
  set_time_limit(2m)
  tab = open_with(harbour_town)
  name_at(tab, 948, 637, "Upper Ropery")
  name_at(tab, 963, 678, "Lower Ropery")
  set_block_size(tab, 72)
  expect name_shown(tab, 967, 664) == "Lower Ropery" and waiting(tab) == ["Upper Ropery"]
  svg = download(tab)
  expect svg.contains("Lower Ropery") and not svg.contains("Upper Ropery")

  tab.reload()
  settle()
  expect waiting(tab) == ["Upper Ropery"]
  friend = open_tab(copy_link(tab), browser: "friend")
  settle()
  expect waiting(friend) == ["Upper Ropery"]

  tab.click("Design")
  set_block_size(tab, 48)
  expect name_shown(tab, 948, 637) == "Upper Ropery" and name_shown(tab, 963, 678) == "Lower Ropery"
  expect waiting(tab) == []
}

test "without the river, a bridge's name waits until it's moved, and no name is shared" {
  set_time_limit(2m)
  tab = open_with(harbour_town)
  name_at(tab, 720, 637, "Toll Bridge")
  name_at(tab, 315, 248, "Maple Street")
  remove_river(tab)
  expect waiting(tab) == ["Toll Bridge"] and name_shown(tab, 315, 248) == "Maple Street"
  names = tab.texts(css(".index .name"))
  spare = name_shown(tab, 963, 678)
  expect spare != "Maple Street" and names.has(spare)
  expect Set.of(names).size == names.size == figure(tab, "Streets") == 98

  name_at(tab, 963, 678, "Toll Bridge")
  expect waiting(tab) == [] and name_shown(tab, 963, 678) == "Toll Bridge"
}

test "a sample with one name of mine is kept among the earlier towns" {
  set_time_limit(2m)
  tab = open_with(harbour_town)
  name_at(tab, 520, 635, "The Drowned Rat")
  for label in ["New town", "River bend"] { tab.click(label) }
  expect saved(tab) == Sample.meander.design()
  tab.reload()
  for label in ["New town", "Earlier towns", "Pencombe"] { tab.click(label) }
  settle()
  expect name_shown(tab, 520, 635) == "The Drowned Rat"
}
