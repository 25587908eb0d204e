// Two fingers zoom, and never edit. A finger is heard here before whatever is under it, so no
// handle, tool or button can take one of a pair for itself.
import browser
import extra/gestures { Pointers }
import ./hand { Snapshot }
import ./studio
import ./viewport

// What has happened since a finger landed on a clear screen.
data Touch {
  before: Snapshot,
  fingers: Pointers = Pointers(),
  is_on_board: Bool = false,  // Whether any of the fingers landed there.
  is_pinch: Bool = false,     // From when a second finger lands until the last one lifts.
}

var touch = Touch { before: hand.snapshot() }

pub live is_under_way = @touch.is_pinch

task listen {
  window.on_pointerdown(event => if is_finger(event) { land(event) }, capture: true)
  window.on_pointermove(event => if is_finger(event) { slide(event) }, capture: true)
  window.on_pointerup(event => if is_finger(event) { lift(event) })

  // Once a panel is scrolling, fingers send no pointer events, but can still move a slider.
  window.on_touchstart(event => count_fingers(event.touches.size))
  window.on_touchend(event => count_fingers(event.touches.size))
  window.on_touchcancel(event => count_fingers(event.touches.size))
}

fn is_finger(event: browser.PointerEvent) -> Bool { event.pointer_type == "touch" }

// Where the finger is in the window.
fn finger_of(event: browser.PointerEvent) -> PointerEvent {
  (x, y) = (event.client_x, event.client_y)
  PointerEvent { id: event.pointer_id, touch: true, x, y, client_x: x, client_y: y }
}

fn land(event: browser.PointerEvent) {
  if event.is_primary {
    @touch = Touch { before: hand.snapshot() }
  } else {
    event.stop_propagation()
    begin()
  }

  @touch.fingers.press(finger_of(event))
  if event.target?.as<Element>()?.closest("main") is not none { @touch.is_on_board = true }
}

fn slide(event: browser.PointerEvent) {
  motion = @touch.fingers.move(finger_of(event))
  if not @touch.is_pinch { return }

  event.stop_propagation()
  if @touch.is_on_board and motion is some(it) { viewport.follow_pinch(it) }
}

fn lift(event: browser.PointerEvent) {
  // The frame didn't hear the first finger move, so it takes this for a tap.
  if @touch.is_pinch { viewport.take_back_double_tap() }
  @touch.fingers.cancel(finger_of(event))
  count_fingers(@touch.fingers.count())
}

// Both pointer events and touch events say how many are down, since either kind may stop coming.
fn count_fingers(down: Int) {
  if down > 1 { begin() }
  if down == 0 { @touch.is_pinch = false }
}

// Gives up whatever the first finger had begun.
fn begin() {
  if @touch.is_pinch { return }

  @touch.is_pinch = true
  viewport.remember_zoom()
  hand.abandon_gesture()
  studio.drop_preview()
  hand.restore(@touch.before)
}
