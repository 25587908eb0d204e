// Taking a town away, as a file or as a link, and opening a link that someone sent.
import browser
import codec
import json
import router
import widgets/toasts
import ../design { Design }
import ../drawing/poster
import ./earlier_towns
import ./press
import ./studio

const link_prefix = "town="

pub action download() {
  skip if running

  await until not press.is_behind
  town = press.printed else return
  svg = poster.poster(town.drawing, studio.town_title, town.gazetteer)
  Files.download(File([svg], poster.file_name(studio.town_title), type: "image/svg+xml"))
}

pub action copy_link() {
  skip if running

  page_address = window.location.origin + window.location.pathname
  link = "{page_address}#{link_prefix}{codec.base64_url(json.encode(studio.design))}"
  if await Clipboard.write(link) {
    toasts.show("The link is copied. Whoever opens it gets this very town.", kind: :success)
  } else {
    toasts.show("This browser wouldn't copy the link.", kind: :error)
  }
}

// The link is taken out of the address, or a reload would open it again over any later work.
task open_link {
  restart on router.fragment()

  encoded = router.fragment().strip_prefix(link_prefix) else return
  if decoded(encoded) is some(design) {
    if await earlier_towns.replace_town(design, :link) {
      toasts.show("This town came from a link. Undo brings back the one that you had.")
    }
  } else {
    toasts.show("That link is damaged, so its town couldn't be opened.", kind: :error)
  }

  router.replace("./")
}

fn decoded(encoded: Str) -> Design? {
  bytes = try codec.from_base64(encoded)
  json.try_decode<Design>(try bytes.utf8())
}
