// The keyboard's pointer, for reading about a lot, a park or a street, naming one, or choosing
// between a park and houses. It shows while it has the focus.
import widgets/shortcuts
import ../design { Place }
import ../geometry/point { Point }
import ./grips { arrow }
import ./hand
import ./name_box
import ./park_tool
import ./reading
import ./viewport

// It begins in the middle of the view each time that it's reached, but for coming back from the
// name box.
pub view Probe() {
  var at = viewport.middle
  var is_naming = false
  live share = viewport.share_of(@at)

  fn move_to(target: Point) {
    @at = Place.near(target).point()
    viewport.keep_in_view(@at)
    reading.probe_at(@at)
  }

  fn use_key(event: KeyEvent) {
    if arrow(event.key) is some(way) {
      move_to(@at + way * (if event.shift { 20.0 } else { 2.0 }))
    } else if shortcuts.keys_of(event) is some("p" | "shift+p") {
      // A held key would turn the block back and forth.
      if not event.repeat and not hand.is_busy { park_tool.use_at(@at) }
    } else {
      return
    }

    event.prevent_default()
    event.stop_propagation()
  }

  <button
    id="probe"
    class="plain probe"
    aria-label="Read the plan with the arrow keys"
    aria-description="Enter names what's there. P makes its block a park, or builds on it"
    style.left="{100.0 * @share.x}%"
    style.top="{100.0 * @share.y}%"
    on.focus={move_to(if @is_naming { @at } else { viewport.middle })}
    on.blur={
      @is_naming = name_box.being_named is not none
      reading.probe_at(none)
    }
    on.click={
      name_box.open_at(@at)
      event.stop_propagation()
    }
    on.keydown={use_key(event)}
  ></button>
}
