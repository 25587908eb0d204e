// Nothing that a person makes should be lost.
import codec
import json
import test_tabs { open_tab }
import ./design { Design }
import ./driving { open_with, saved, settle }
import ./helpers { circle }

with test_tabs

const mine = Design { name: "Mine", markers: [circle(600, 450, reach: 80)] }

fn link_to(design: Design) -> Text { "/#town={codec.base64_url(json.encode(design))}" }

test "a town outlasts a link that's opened in another tab, and closed again" {
  tab = open_with(mine)
  other = open_tab(link_to(Design { name: "Theirs" }))
  settle()
  other.close()
  for label in ["New town", "Earlier towns", "Mine"] { tab.click(label) }
  expect saved(tab) == mine
}
