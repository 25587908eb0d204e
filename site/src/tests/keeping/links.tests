// A link opens the same town, unless the link is damaged.
import codec
import test_tabs { open_tab }
import ../../design { Design }
import ../../drawing/ink
import ../helpers/designs { choice, choosing, named, own, rock_and_roll }
import ../helpers/driving { open_with, settle }
import ../helpers/fingerprints { print_of, saved_town }
import ../helpers/menus { copy_link }
import ../helpers/reading { index_shown, path_of, saved }

with test_tabs

test "a link opens the very same town for someone else, who can get their own back" {
  sender = open_with(rock_and_roll)
  link = copy_link(sender)

  friend = open_tab("/", browser: "friend")
  friend.type("Block size", "60")
  own = saved(friend)
  friend.visit(link)
  settle()
  expect path_of(friend, "path.lot") == path_of(sender, "path.lot")
  expect saved(friend) == rock_and_roll and friend.address() == "/"
  friend.click("Undo")
  expect saved(friend) == own
}

// The page grows its towns as Wasm, which the other tests of saved towns don't run.
test "a link to a pinned design gives the same index and lots on the page" {
  town = saved_town(each(1, 12))
  tab = open_tab("/#town={codec.base64_url(town.json)}")
  settle()
  expect town.prints.contains("index {print_of(index_shown(tab))},")

  lots = town.plan().town.blocks.flat_map(block => block.lots().map(lot => copy lot.outline))
  expect path_of(tab, "path.lot") == ink.shapes(lots)
}

test "a damaged link changes nothing, and says so" {
  tab = open_with(rock_and_roll)
  tab.visit("/#town=eyJuYW1l")
  settle()
  expect tab.is_visible("That link is damaged, so its town couldn't be opened.")
  expect saved(tab) == rock_and_roll
}

fn link_with(texts: [Text], sort: Str = `"lot"`) -> Text {
  anchor = `{"at":{"x":100,"y":200},"sort":` + sort + "}"
  names = texts.map(it => `{"text":"` + it + `","anchor":` + anchor + "}")
  "/#town={codec.base64_url(`{"names":[` + names.join(",") + "]}")}"
}

fn numbered(count: Size) -> List<Text> { List.filled_by(count, i => "Inn {i}") }

test "a link whose names repeat or break the limits is damaged" {
  tab = open_with(rock_and_roll)
  for link in [
    link_with(["Tin Street", "TÍN STREET"]),
    link_with([""]),
    link_with(["  "]),
    link_with(["Tin  Street"]),
    link_with(["x".repeat(31)]),
    link_with(numbered(101)),
    link_with(["Tin Street"], sort: `{"street":{"x":0,"y":0}}`),
  ] {
    tab.reload()
    tab.visit(link)
    settle()
    expect tab.is_visible("That link is damaged, so its town couldn't be opened.")
    expect saved(tab) == rock_and_roll
  }

  texts = ["é".repeat(30)] + numbered(99)
  tab.visit(link_with(texts))
  settle()
  expect saved(tab) == named(Design {}, texts.map(it => own(it, 1, 2, :lot)))
}

fn link_with_choices(count: Size, x: Int = 100, wish: Str = "park") -> Text {
  one = `{"at":{"x":` + "{x}" + `,"y":200},"wish":"` + wish + `"}`
  "/#town={codec.base64_url(`{"choices":[` + List.filled(count, one).join(",") + "]}")}"
}

test "a link with over 50 choices, or one that makes no sense, is damaged" {
  tab = open_with(rock_and_roll)
  for link in [
    link_with_choices(51),
    link_with_choices(1, x: 120_000),
    link_with_choices(1, wish: "lake"),
  ] {
    tab.reload()
    tab.visit(link)
    settle()
    expect tab.is_visible("That link is damaged, so its town couldn't be opened.")
    expect saved(tab) == rock_and_roll
  }

  tab.visit(link_with_choices(50))
  settle()
  expect saved(tab) == choosing(Design {}, List.filled(50, choice(:park, 1, 2)))
}
