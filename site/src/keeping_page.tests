// Nothing that a person makes should be lost.
import codec
import json
import test_tabs { BrowserTab, css, open_tab }
import ./design { Design }
import ./driving { open_with, saved, settle }
import ./helpers { circle }

with test_tabs

const mine = Design { name: "Mine", markers: [circle(600, 450, reach: 80)] }

fn link_to(design: Design) -> Text { "/#town={codec.base64_url(json.encode(design))}" }

test "a town outlasts a link that's opened in another tab, and closed again" {
  tab = open_with(mine)
  other = open_tab(link_to(Design { name: "Theirs" }))
  settle()
  other.close()
  for label in ["New town", "Earlier towns", "Mine"] { tab.click(label) }
  expect saved(tab) == mine
}

fn start(tab: BrowserTab, choice: Str) {
  tab.click("New town")
  tab.click(choice)
}

fn reopen(tab: BrowserTab, name: Str) {
  start(tab, "Earlier towns")
  tab.click(css("[role=menuitem]", text: name))
}

type Replacement = link | link_in_new_tab | blank_sheet | surprise | sample | sample_in_new_tab

fn replace_town(tab: BrowserTab, way: Replacement) {
  match way {
    :link => tab.visit(link_to(Design { name: "Theirs" }))
    :link_in_new_tab => _ = open_tab(link_to(Design { name: "Theirs" }))
    :blank_sheet => start(tab, "Blank sheet")
    :surprise => start(tab, "Surprise me")
    :sample => start(tab, "Villages")
    :sample_in_new_tab => start(open_tab("/"), "Villages")
  }

  settle()
}

test "however towns are replaced, each that was worked on can be had back after a reload" {
  set_time_limit(2m)
  way = each(Replacement.all)
  tab = open_with(mine)
  replace_town(tab, way)
  tab.type("Name", "Second")
  tab.press("enter")
  second = saved(tab)
  replace_town(tab, way)
  for town in [mine, second, mine] {
    tab.reload()
    reopen(tab, town.name)
    expect saved(tab) == town
  }
}
