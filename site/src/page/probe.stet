// The keyboard's pointer, for reading about a lot, a park or a street. It shows while it has the
// focus.
import ../design { Place }
import ../geometry/point { Point }
import ./board
import ./grips { arrow }

// It begins at `start` each time that it's reached, and points at none when it's left.
pub view Probe(start: Point, on.point: Point?) {
  var at = start
  live share = board.share_of(@at)

  fn move_to(target: Point) {
    @at = Place.near(target).point()
    board.keep_in_view(@at)
    on.point(@at)
  }

  <button
    class="plain probe"
    aria-label="Read the plan with the arrow keys"
    style.left="{100.0 * @share.x}%"
    style.top="{100.0 * @share.y}%"
    on.focus={move_to(start)}
    on.blur={on.point(none)}
    on.keydown={
      way = arrow(event.key) else return
      move_to(@at + way * (if event.shift { 20.0 } else { 2.0 }))
      event.prevent_default()
      event.stop_propagation()
    }
  ></button>
}
