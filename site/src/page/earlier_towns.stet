// Replacing the town with another, and the Earlier towns that keep it from being lost. Only this
// file can change the shelf, and it asks before any town goes for good.
import json
import storage
import widgets/dialog
import ../design { Design }
import ../shelf { Shelf, Source, is_worth_keeping, titles_of }
import ./desk
import ./hand
import ./studio
import ./viewport

live shelved = storage.slot("shelf", Shelf {})

pub live listed = @shelved.value.towns.filter(it => it != studio.kept_design)
pub live titles = titles_of(@listed.map(it => studio.title_of(it)))

pub action open_from_menu(town: Design) {
  skip if running

  _ = await replace_town(town, :menu)
}

// Returns false if the person would rather keep the town that they have.
pub fn replace_town(take incoming: Design, source: Source) -> Bool {
  hand.abandon_gesture()
  studio.keep_preview()

  // Another tab may change the town, or make room for it, while the question is open.
  var given_up: Design? = none
  loop {
    outgoing = copy studio.kept_design
    is_safe = not is_worth_keeping(outgoing, source) or shelve(outgoing) or outgoing == incoming
    if is_safe or outgoing == given_up { break }

    // Moving to another address declines a question, so a link's own move has to be over first.
    await sleep(1ms)
    given_up = studio.kept_design
    is_sure = await dialog.confirm(
      "Replace “{studio.town_title}”?",
      detail: "It can't be saved in Earlier towns, so it would be lost. This browser's storage may be full.",
      accept: "Replace",
      is_destructive: true,
    )

    if not is_sure { return false }
  }

  studio.change(incoming)
  desk.open(desk.panel)
  viewport.show_all()
  true
}

// Returns whether the town is now saved on the shelf, as it may have been already.
fn shelve(town: Design) -> Bool {
  before = copy @shelved.value

  // The room is tried apart from the shelf, which stops following other tabs once a save has
  // failed.
  has_room = Storage.set(:local, "trial", json.encode(Shelf { towns: [town] }))
  _ = Storage.set(:local, "trial", none)
  if not has_room { return before.towns.has(town) }

  @shelved.change(it => it.add(town))
  if not @shelved.has_failed { return true }

  // A slot goes on showing a change that it couldn't save.
  @shelved.change(it => it = before)
  false
}

// It's the town itself that's asked about, since another tab may renumber the list meanwhile.
pub action ask_to_delete(town: Design, title: Text) {
  skip if running

  is_sure = await dialog.confirm(
    "Delete “{title}” from the earlier towns?",
    detail: "This can't be undone.",
    accept: "Delete",
    is_destructive: true,
  )

  if is_sure { @shelved.change(it => it.remove(town)) }
}
