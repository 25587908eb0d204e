// The keyboard's pointer, for reading about a lot, a park or a street, naming one, or choosing
// between a park and houses. It shows while it has the focus.
import widgets/shortcuts
import ../atlas { Atlas }
import ../design { Place }
import ../geometry/point { Point }
import ../naming/giving { can_be_named }
import ../naming/things { Thing }
import ../parks/choices { Wish }
import ./board
import ./grips { arrow }
import ./hand
import ./name_box
import ./park_tool
import ./studio

// It begins at `start` each time that it's reached, but for coming back from the name box. It
// points at none when it's left.
pub view Probe(start: Point, on.point: Point?) {
  var at = start
  var is_naming = false
  live share = board.share_of(@at)

  fn move_to(target: Point) {
    @at = Place.near(target).point()
    board.keep_in_view(@at)
    on.point(@at)
  }

  fn use_key(event: KeyEvent) {
    if arrow(event.key) is some(way) {
      move_to(@at + way * (if event.shift { 20.0 } else { 2.0 }))
    } else if shortcuts.keys_of(event) is some("p" | "shift+p") {
      // A held key would turn the block back and forth.
      if not event.repeat and not hand.is_busy { park_tool.use_at(@at) }
    } else {
      return
    }

    event.prevent_default()
    event.stop_propagation()
  }

  <button
    id="probe"
    class="plain probe"
    aria-label="Read the plan with the arrow keys"
    aria-description="Enter names what's there. P makes its block a park, or builds on it"
    style.left="{100.0 * @share.x}%"
    style.top="{100.0 * @share.y}%"
    on.focus={move_to(if @is_naming { @at } else { start })}
    on.blur={
      @is_naming = name_box.being_named is not none
      on.point(none)
    }
    on.click={
      name_box.open_at(@at)
      event.stop_propagation()
    }
    on.keydown={use_key(event)}
  ></button>
}

// What Enter and P would do to the thing at the probe. A key that would be refused is left out.
pub view KeyHint(town: Atlas, thing: Thing, at: Point) {
  is_nameable = can_be_named(studio.design.own_names(), town.gazetteer, town.townscape(), thing, at)
  offers = [
    if is_nameable { "Enter names it" } else { none },
    park_tool.wish_at(at).map(offer),
  ].filter_map(it => it)

  if not offers.is_empty() { <small>{offers.join(", ")}</small> }
}

table offer(wish: Wish) -> Str {
  :park   => "P makes a park"
  :houses => "P builds on it"
}
