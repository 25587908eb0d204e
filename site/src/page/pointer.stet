// What a mouse, a pen or one finger does on the sheet.
import ../geometry/point { point }
import ./grips
import ./hand
import ./name_box
import ./park_tool
import ./reading
import ./viewport { point_of }

// A pointer that moves this many pixels has dragged the plan, and not clicked it.
const least_drag = 8.0

var latest_press: PointerEvent? = none

pub fn press(event: PointerEvent) {
  @latest_press = event
  viewport.remember_zoom()
  grip = grips.take_pressed()
  if event.button == 0 and hand.press(point_of(event), grip, event.id) { event.stop_propagation() }
  read_under(event)
}

pub fn move(event: PointerEvent) {
  hand.drag(point_of(event), event.id)
  read_under(event)
}

fn read_under(event: PointerEvent) {
  reading.point_at(if hand.is_busy { none } else { point_of(event) })
}

// What a finger touched can still be read once it has lifted.
pub fn leave(event: PointerEvent) {
  if not event.touch { reading.point_at(none) }
}

// A click's own position is rounded to a pixel, which may be on the next lot. So this goes by where
// the press was.
pub fn click(event: PointerEvent) {
  start = @latest_press.take() else return
  travel = point(event.client_x - start.client_x, event.client_y - start.client_y).length()
  if travel >= least_drag { return }
  if hand.tool == :name { name_box.open_at(point_of(start)) }
  if hand.tool == :park {
    viewport.take_back_double_tap()
    park_tool.use_at(point_of(start))
  }
}
