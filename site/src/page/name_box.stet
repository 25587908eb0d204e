// The box in which a street, a park or a lot is named.
import browser
import widgets/dialog
import widgets/toasts
import ../atlas { Atlas }
import ../design { Design }
import ../finding { Finding }
import ../geometry/point { Point }
import ../naming/giving { Refusal, check_size, giving }
import ../naming/own_names { longest_own_name, most_own_names }
import ../naming/things { Thing, least_named_park }
import ./desk
import ./hand
import ./press
import ./studio

// What's being named, and the design that it grew from. `own_name` is the person's name for it so
// far.
data Subject { finding: Finding, pointed: Point?, grown_from: Design?, own_name: Text? }

var subject: Subject? = none
var typed = ""
var complaint = ""

pub live being_named: Finding? = @subject?.finding

pub fn open_at(at: Point) {
  town = press.printed else return
  found = finding.find(town, at) else {
    toasts.show("There's no street, lot or park there to name.")
    return
  }

  check_size(town.townscape(), found.thing) catch e {
    toasts.show(reason(e))
    return
  }

  open(town, found, at)
}

pub fn open_for(thing: Thing) {
  town = press.printed else return
  open(town, finding.about(town, thing), none)
}

fn open(town: Atlas, found: Finding, pointed: Point?) {
  hand.select(none)
  own_name = own_name_of(found.thing)
  @subject = Subject { finding: found, pointed, grown_from: press.source_of_blocks, own_name }
  @typed = town.gazetteer.listing_of(found.thing)?.name else ""
  @complaint = ""
}

fn own_name_of(thing: Thing) -> Text? {
  listing = try press.gazetteer.listing_of(thing)
  if listing.is_own { listing.name } else { none }
}

fn close() {
  confirm.stop()
  @subject = none
}

action confirm() {
  skip if running

  await until not press.is_behind
  Subject { finding: found, pointed, grown_from, own_name } = copy @subject else return
  if grown_from != press.source_of_blocks
      or own_name != own_name_of(found.thing)
      or press.has_failed {
    @complaint = "The town has changed since you chose this. Cancel, and choose it again."
    return
  }

  town = press.printed else return
  before = studio.design.own_names()
  after = giving(before, town.gazetteer, town.townscape(), found.thing, pointed, @typed) catch e {
    @complaint = reason(e)
    return
  }

  studio.change(studio.design.with_names(after))
  finish()
}

fn finish() {
  if @subject.take() is some(it) and it.pointed is none { follow(it.finding.thing) }
}

// What was chosen in the index stays chosen, wherever its new name puts it.
action follow(thing: Thing) {
  restart if running

  before = copy desk.entry
  await until not press.is_behind
  if desk.entry != before { return }

  desk.look_up(press.gazetteer.listing_of(thing)?.name)
  Window.focus("chosen-entry")
}

fn reason(refusal: Refusal) -> Text {
  match refusal {
    :blank => "A name needs at least one character that isn't a space."
    :too_long(length) => "A name can have {longest_own_name} characters, and this has {length}."
    :in_use(name) => "You've already given the name “{name}” to something else."
    :too_small => "That park is too small to name. It needs {least_named_park} m² or more."
    :cramped => "This is too close to its neighbour to hold a name of its own."
    :too_many => "A town can have {most_own_names} of your names. Remove one to give another."
  }
}

pub fn remove_name(text: Str) {
  studio.change(studio.design.with_names(studio.design.own_names().without(text)))
}

fn remove_and_finish(name: Str) {
  confirm.stop()
  remove_name(name)
  finish()
}

table noun(thing: Thing) -> Str {
  :street(_) => "street"
  :park(_)   => "park"
  :lot(_, _) => "lot"
}

pub view NameBox() {
  it = @subject else return
  title = "Name this {noun(it.finding.thing)}"

  // A click outside, such as the second of a double click, mustn't close it or take its focus. The
  // keys that follow would be lost, or taken for shortcuts.
  <dialog.AlertDialog
    class="name-box"
    aria-label={title}
    on.close={close()}
    on.mousedown={if event.target_is_self { event.prevent_default() }}
  >
    <form on.submit={confirm()}>
      <label>
        {title}
        <input
          id="new-name"
          autofocus
          autocomplete="off"
          aria-describedby="name-notes"
          aria-invalid={@complaint != ""}
          value={edit @typed}
          on.input={@complaint = ""}
          on.mount={element.select()}
        />
      </label>
      <div id="name-notes">
        <p class="muted"><b>{it.finding.title}</b>" {it.finding.detail}"</p>
        <p class="danger" role="alert">{@complaint}</p>
      </div>
      <footer>
        if it.own_name is some(name) {
          <button type="button" class="ghost" on.click={remove_and_finish(name)}>
            "Remove name"
          </button>
        }
        <button type="button" on.click={close()}>"Cancel"</button>
        <button class="primary">"Confirm"</button>
      </footer>
    </form>
  </dialog.AlertDialog>
}
