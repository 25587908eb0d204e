// The design that's being worked on, which is kept in the browser, and its history.
import json
import storage
import extra/undo
import widgets/dialog
import ../design { Design, Name }
import ../editing
import ../growth/names
import ../samples { Sample }
import ../shelf { Shelf, Source, is_worth_keeping, titles_of }

var history = undo.History<Design>.new(max_steps: 200)

// The design as it stands partway through a drag.
var draft: Design? = none

// The design after the latest key, while a name is being typed.
var last_named: Design? = none

// Goes up whenever Undo, Redo or another tab may have given the markers other numbers.
pub var renumberings = 0

// Undo mustn't erase what was done in another tab.
live saved = storage.slot("design", Sample.harbour.design(), on.outside_change: forget_history())

pub live design = @draft else @saved.value

live shelved = storage.slot("shelf", Shelf {})

pub live earlier_towns = @shelved.value.towns.filter(it => it != @saved.value)
pub live earlier_titles = titles_of(@earlier_towns.map(name_of))

pub live town_name = name_of(@design)

fn name_of(town: Design) -> Text {
  if town.name.is_blank() { names.town_name(town.seed) } else { town.name.trim() }
}

pub live can_undo = @history.can_undo()
pub live can_redo = @history.can_redo()

fn forget_history() {
  @history.clear()
  @draft = none
  @renumberings += 1
  finish_naming()
}

// Shows a change that isn't finished yet.
pub fn preview(take changed: Design) { @draft = changed }

pub fn drop_preview() { @draft = none }

// Saves what has been previewed, as one step to undo.
pub fn keep_preview() {
  changed = @draft.take() else return
  if changed == @saved.value { return }
  @history.record(@saved.value)
  @saved.set(changed)
}

pub fn change(take changed: Design) {
  preview(changed)
  keep_preview()
}

// Every key is saved, but a run of them is one step to undo.
pub fn rename(name: Name) {
  keep_preview()
  if @last_named != @saved.value { @history.record(@saved.value) }
  renamed = Design { ..@saved.value, name }
  @saved.set(renamed)
  @last_named = renamed
}

pub fn finish_naming() { @last_named = none }

pub fn remove_name(text: Str) {
  change(@design.with_names(@design.own_names().without(text)))
}

// Begins on another town, and shelves this one. If that can't be done it asks first, and returns
// false for a no.
pub fn start(take town: Design, source: Source) -> Bool {
  keep_preview()

  // Another tab may change the town, or make room for it, while the question is open.
  var given_up: Design? = none
  while not make_way(town, source) and given_up != @saved.value {
    // Moving to another address declines a question, so a link's own move has to be over first.
    await sleep(1ms)
    given_up = @saved.value
    is_sure = await dialog.confirm(
      "Replace “{@town_name}”?",
      detail: "It can't be saved in Earlier towns, so it would be lost. This browser's storage may be full.",
      accept: "Replace",
      is_destructive: true,
    )

    if not is_sure { return false }
  }

  change(town)
  true
}

// Shelves the present town, if it's worth keeping. Returns whether replacing it now loses nothing.
fn make_way(incoming: Design, source: Source) -> Bool {
  outgoing = copy @saved.value
  not is_worth_keeping(outgoing, source) or shelve(outgoing) or outgoing == incoming
}

// Returns whether the town is now saved on the shelf, as it may have been already.
fn shelve(town: Design) -> Bool {
  before = copy @shelved.value
  if not has_room_for(town) { return before.towns.has(town) }

  @shelved.change(it => it.add(town))
  if not @shelved.has_failed { return true }

  // A slot goes on showing a change that it couldn't save.
  @shelved.change(it => it = before)
  false
}

// This is tried apart from the shelf, which stops following other tabs once a save has failed.
fn has_room_for(town: Design) -> Bool {
  fits = Storage.set(:local, "trial", json.encode(Shelf { towns: [town] }))
  _ = Storage.set(:local, "trial", none)
  fits
}

pub fn delete_earlier(town: Design) { @shelved.change(it => it.remove(town)) }

pub fn undo_change() {
  keep_preview()
  var earlier = copy @saved.value
  if @history.undo(edit earlier) { restore(earlier) }
}

pub fn redo_change() {
  keep_preview()
  var later = copy @saved.value
  if @history.redo(edit later) { restore(later) }
}

fn restore(version: Design) {
  if not editing.keeps_numbering(@saved.value, version) { @renumberings += 1 }
  @saved.set(version)
}

pub fn new_seed() -> u32 { u32(Random.below(1 << 32)) }

// The markers stay, and all that's left to chance is drawn again.
pub fn regrow() { change(Design { ..@design, seed: new_seed() }) }
