// The design that's being worked on, which is kept in the browser, and its history.
import storage
import extra/undo
import ../design { Design, Name }
import ../editing
import ../growth/names
import ../samples { Sample }
import ../shelf { Shelf, Source, is_worth_keeping, titles_of }

var history = undo.History<Design>.new(max_steps: 200)

// The design as it stands partway through a drag.
var draft: Design? = none

// The design after the latest key, while a name is being typed.
var last_named: Design? = none

// Goes up whenever Undo, Redo or another tab may have given the markers other numbers.
pub var renumberings = 0

// Undo mustn't erase what was done in another tab.
live saved = storage.slot("design", Sample.harbour.design(), on.outside_change: forget_history())

pub live design = @draft else @saved.value

live shelved = storage.slot("shelf", Shelf {})

pub live earlier_towns = @shelved.value.towns.filter(it => it != @saved.value)
pub live earlier_titles = titles_of(@earlier_towns.map(name_of))

pub live town_name = name_of(@design)

fn name_of(town: Design) -> Text {
  if town.name.is_blank() { names.town_name(town.seed) } else { town.name.trim() }
}

pub live can_undo = @history.can_undo()
pub live can_redo = @history.can_redo()

fn forget_history() {
  @history.clear()
  @draft = none
  @renumberings += 1
  finish_naming()
}

// Shows a change that isn't finished yet.
pub fn preview(take changed: Design) { @draft = changed }

pub fn drop_preview() { @draft = none }

// Saves what has been previewed, as one step to undo.
pub fn keep_preview() {
  changed = @draft.take() else return
  if changed == @saved.value { return }
  @history.record(@saved.value)
  @saved.set(changed)
}

pub fn change(take changed: Design) {
  preview(changed)
  keep_preview()
}

// Every key is saved, but a run of them is one step to undo.
pub fn rename(name: Name) {
  keep_preview()
  if @last_named != @saved.value { @history.record(@saved.value) }
  renamed = Design { ..@saved.value, name }
  @saved.set(renamed)
  @last_named = renamed
}

pub fn finish_naming() { @last_named = none }

pub fn remove_name(text: Str) {
  change(@design.with_names(@design.own_names().without(text)))
}

// Begins on another town, and shelves this one.
pub fn start(take town: Design, source: Source) {
  keep_preview()
  outgoing = copy @saved.value
  if is_worth_keeping(outgoing, source) { @shelved.change(it => it.add(outgoing)) }
  change(town)
}

pub fn delete_earlier(town: Design) { @shelved.change(it => it.remove(town)) }

pub fn undo_change() {
  keep_preview()
  var earlier = copy @saved.value
  if @history.undo(edit earlier) { restore(earlier) }
}

pub fn redo_change() {
  keep_preview()
  var later = copy @saved.value
  if @history.redo(edit later) { restore(later) }
}

fn restore(version: Design) {
  if not editing.keeps_numbering(@saved.value, version) { @renumberings += 1 }
  @saved.set(version)
}

pub fn new_seed() -> u32 { u32(Random.below(1 << 32)) }

// The markers stay, and all that's left to chance is drawn again.
pub fn regrow() { change(Design { ..@design, seed: new_seed() }) }
