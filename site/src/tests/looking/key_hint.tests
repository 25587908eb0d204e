// What the page says that Enter and P will do.
import test_tabs { BrowserTab, css }
import ../../atlas { atlas_of }
import ../../design { Design, Place }
import ../../geometry/polygon
import ../../naming/own_names { OwnName }
import ../../samples { surprise }
import ../helpers/designs { choice, choosing, circle, harbour_town, named, own }
import ../helpers/driving { open_with, point_to, probe_at, settle }
import ../helpers/naming { enter_name, is_name_box_open }
import ../helpers/reading { figures, said, saved }

with test_tabs

fn hint(tab: BrowserTab) -> Text { tab.texts(css(".finding small")).join("") }

test "the hint is only beside the probe's reading, and P acts there" {
  set_time_limit(2m)
  tab = open_with(harbour_town)
  tab.click("Park")
  tab.click("Use the keyboard")
  expect said(tab)[0] == "A lot on Iris Street" and hint(tab) == "Enter names it, P makes a park"
  point_to(tab, 365, 574)
  expect said(tab) == ["A park", "1,398 m², set aside for the town"] and hint(tab) == ""
  for key in ["left", "right"] { tab.press(key) }
  expect said(tab)[0] == "A lot on Iris Street" and hint(tab) == "Enter names it, P makes a park"
  tab.press("p")
  settle()
  expect figures(tab) == "99 1,682 10 4"
}

test "a scrap gets no offer to build on it or name it, and a good park gets both" {
  set_time_limit(2m)
  tab = open_with(harbour_town)
  probe_at(tab, 1134, 350)
  expect said(tab) == ["A park", "202 m², too small to build on"] and hint(tab) == ""
  tab.focus("Regrow")
  probe_at(tab, 364, 574)
  expect said(tab)[0] == "A park" and hint(tab) == "Enter names it, P builds on it"
}

// What the keys really do at the probe, in the hint's words. Each change is undone.
fn outcomes(tab: BrowserTab) -> Text {
  var found = List<Text>()
  before = saved(tab)
  tab.press("enter")
  if is_name_box_open(tab) { enter_name(tab, "Lost") }
  if is_name_box_open(tab) { tab.press("escape") }
  if saved(tab) != before {
    found.push("Enter names it")
    tab.press("ctrl+z")
    settle()
  }

  tab.press("p")
  if saved(tab) != before {
    found.push(
      if saved(tab).choices().last()?.wish == :park { "P makes a park" } else { "P builds on it" }
    )
    tab.press("ctrl+z")
    settle()
  }

  found.join(", ")
}

// It has lots enough for 99 names.
const wide_circle = Design { markers: [circle(600, 470, reach: 140)] }

// Its island, a street, two lots in different blocks, and the countryside.
const spots_to_try: List<(Int, Int)> = [(600, 470), (600, 444), (632, 450), (560, 500), (600, 270)]

type Situation = plain | all_choices_made | all_names_given | one_name_waiting | unfit_parks

// Each is on a lot of its own, so none of them is waiting.
fn inns() -> List<OwnName> {
  lots =
    atlas_of(wide_circle).blocks.flat_map(it => it.lots().map(lot => polygon.centre(lot.outline)))
  places = lots.map(Place.near).sorted_by(it => it.y)
  List.filled_by(99, i => own("Inn {i}", places[i].x, places[i].y, :lot))
}

fn town_for(situation: Situation) -> (Design, List<(Int, Int)>) {
  match situation {
    :plain => (wide_circle, spots_to_try)
    :all_choices_made => {
      elsewhere = List.filled_by(49, i => choice(:park, i, 0))
      (choosing(wide_circle, elsewhere + [choice(:park, 632, 450)]), spots_to_try)
    }
    :all_names_given => (named(wide_circle, inns() + [own("Green", 600, 470, :park)]), spots_to_try)
    :one_name_waiting => (named(wide_circle, inns() + [own("Lost", 0, 0, :bridge)]), spots_to_try)
    :unfit_parks => (choosing(surprise(701170), [choice(:park, 724, 290)]), [(724, 290)])
  }
}

test "wherever the probe is, the hint offers just what Enter and P then do" {
  set_time_limit(3m)
  (town, spots) = town_for(each(Situation.all))
  tab = open_with(town)
  for (x, y) in spots {
    tab.focus("Regrow")
    probe_at(tab, x, y)
    expect hint(tab) == outcomes(tab)
  }
}
