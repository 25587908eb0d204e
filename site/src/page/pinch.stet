// Two fingers zoom, and never edit. A finger is heard here before whatever is under it, so no
// handle, tool or button can take one of a pair for itself.
import browser
import page
import extra/gestures { Motion, Pointers }
import extra/zoomable/zoom { Extent, Zoom }
import ../editing { Influence }
import ./board
import ./hand { Tool }
import ./studio

var fingers = Pointers()

// From when a second finger lands until the last one lifts.
pub var is_under_way = false

// Whether any of the fingers landed on the board.
var is_on_board = false

// What was in hand, and what was selected, before the first finger landed.
var held: (Tool?, Influence?) = (none, none)

// Where the pinch has brought the plan.
var pinched = Zoom()

task listen {
  window.on_pointerdown(event => if is_finger(event) { land(event) }, capture: true)
  window.on_pointermove(event => if is_finger(event) { slide(event) }, capture: true)
  window.on_pointerup(event => if is_finger(event) { lift(event) })

  // Once a panel is scrolling, fingers send no pointer events, but can still move a slider.
  window.on_touchstart(event => count_touches(event))
  window.on_touchend(event => count_touches(event))
  window.on_touchcancel(event => count_touches(event))
}

fn is_finger(event: browser.PointerEvent) -> Bool { event.pointer_type == "touch" }

// Where the finger is in the window.
fn finger_of(event: browser.PointerEvent) -> PointerEvent {
  (x, y) = (event.client_x, event.client_y)
  PointerEvent { id: event.pointer_id, touch: true, x, y, client_x: x, client_y: y }
}

fn land(event: browser.PointerEvent) {
  if event.is_primary {
    @fingers = Pointers()
    @is_under_way = false
    @is_on_board = false
    @held = (hand.tool, hand.selected)
  } else {
    event.stop_propagation()
    begin()
  }

  @fingers.press(finger_of(event))
  if event.target?.as<Element>()?.closest("main") is not none { @is_on_board = true }
}

fn count_touches(event: TouchEvent) {
  if event.touches.size > 1 { begin() }
  if event.touches.is_empty() { @is_under_way = false }
}

// Gives up whatever the first finger had begun.
fn begin() {
  if @is_under_way { return }

  @is_under_way = true
  @pinched = board.zoom
  hand.abandon_gesture()
  studio.drop_preview()
  hand.hold(@held.0, @held.1)
}

fn slide(event: browser.PointerEvent) {
  motion = @fingers.move(finger_of(event))
  if not @is_under_way { return }

  event.stop_propagation()
  if @is_on_board and motion is some(it) { follow(it) }
}

fn follow(motion: Motion) {
  frame = page.rect("main") else return
  sheet = page.rect(".sheet") else return
  @pinched.follow(
    Motion { ..motion, x: motion.x - frame.x, y: motion.y - frame.y },
    Extent(frame.width, sheet.width / board.zoom.scale),
    Extent(frame.height, sheet.height / board.zoom.scale),
    board.most_zoom,
  )
  board.show(@pinched)
}

fn lift(event: browser.PointerEvent) {
  // The board didn't hear the first finger move, so it may have just zoomed for a double tap.
  if @is_under_way { board.show(@pinched) }
  @fingers.cancel(finger_of(event))
  if @fingers.count() == 0 { @is_under_way = false }
}
