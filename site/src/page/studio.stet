// The design that's being worked on, which is kept in the browser, and its history.
import storage
import extra/undo
import ../design { Design, Name }
import ../editing
import ../growth/names
import ../samples { Sample }

var history = undo.History<Design>.new(max_steps: 200)

// The design as it stands partway through a drag.
var draft: Design? = none

// The design after the latest key, while the town's title is being typed.
var last_retitled: Design? = none

// Goes up whenever Undo, Redo or another tab may have given the markers other numbers.
pub var renumberings = 0

// Undo mustn't erase what was done in another tab.
live saved = storage.slot("design", Sample.harbour.design(), on.outside_change: forget_history())

pub live design = @draft else @saved.value

// The design without any change that isn't finished yet.
pub live kept_design = @saved.value

pub live town_title = title_of(@design)

pub fn title_of(town: Design) -> Text {
  if town.name.is_blank() { names.town_name(town.seed) } else { town.name.trim() }
}

pub live can_undo = @history.can_undo()
pub live can_redo = @history.can_redo()

fn forget_history() {
  @history.clear()
  @draft = none
  @renumberings += 1
  finish_retitling()
}

// Shows a change that isn't finished yet.
pub fn preview(take changed: Design) { @draft = changed }

pub fn drop_preview() { @draft = none }

// Saves what has been previewed, as one step to undo.
pub fn keep_preview() {
  changed = @draft.take() else return
  if changed == @saved.value { return }
  @history.record(@saved.value)
  @saved.set(changed)
}

pub fn change(take changed: Design) {
  preview(changed)
  keep_preview()
}

// Every key is saved, but a run of them is one step to undo.
pub fn retitle(name: Name) {
  keep_preview()
  if @last_retitled != @saved.value { @history.record(@saved.value) }
  retitled = Design { ..@saved.value, name }
  @saved.set(retitled)
  @last_retitled = retitled
}

pub fn finish_retitling() { @last_retitled = none }

pub fn undo_change() {
  keep_preview()
  var earlier = copy @saved.value
  if @history.undo(edit earlier) { restore(earlier) }
}

pub fn redo_change() {
  keep_preview()
  var later = copy @saved.value
  if @history.redo(edit later) { restore(later) }
}

fn restore(version: Design) {
  if not editing.keeps_numbering(@saved.value, version) { @renumberings += 1 }
  @saved.set(version)
}

pub fn new_seed() -> u32 { u32(Random.below(1 << 32)) }

// The markers stay, and all that's left to chance is drawn again.
pub fn regrow() { change(Design { ..@design, seed: new_seed() }) }
