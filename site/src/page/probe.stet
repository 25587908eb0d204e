// The keyboard's pointer, for reading about a lot, a park or a street, or naming one. It shows
// while it has the focus.
import ../design { Place }
import ../geometry/point { Point }
import ./board
import ./grips { arrow }
import ./name_box

// It begins at `start` each time that it's reached, but for coming back from the name box. It
// points at none when it's left.
pub view Probe(start: Point, on.point: Point?) {
  var at = start
  var is_naming = false
  live share = board.share_of(@at)

  fn move_to(target: Point) {
    @at = Place.near(target).point()
    board.keep_in_view(@at)
    on.point(@at)
  }

  <button
    id="probe"
    class="plain probe"
    aria-label="Read the plan with the arrow keys"
    aria-description="Enter names what's there"
    style.left="{100.0 * @share.x}%"
    style.top="{100.0 * @share.y}%"
    on.focus={move_to(if @is_naming { @at } else { start })}
    on.blur={
      @is_naming = name_box.chosen is not none
      on.point(none)
    }
    on.click={
      name_box.open_at(@at)
      event.stop_propagation()
    }
    on.keydown={
      way = arrow(event.key) else return
      move_to(@at + way * (if event.shift { 20.0 } else { 2.0 }))
      event.prevent_default()
      event.stop_propagation()
    }
  ></button>
}
