// The drawing board, on which the plan can be moved about and enlarged.
import extra/zoomable { Zoom, Zoomable }
import ../drawing/margin { paper_height, paper_left, paper_top, paper_width }
import ../finding { Finding }
import ../geometry/point { Point, point }
import ../rules/sheet { Square, square_size }
import ./desk
import ./grips { Grips }
import ./guides { Guides }
import ./hand
import ./highlights { EntryHighlight, FindingHighlight }
import ./name_box
import ./paper { Paper }
import ./park_tool
import ./press
import ./probe { KeyHint, Probe }
import ./studio

pub const most_zoom = 8.0
const view_box = "{paper_left} {paper_top} {paper_width} {paper_height}"

pub var zoom = Zoom()

// Where the mouse or the probe is resting, or where a finger last touched.
var pointed_at: Point? = none

// Where the probe is, while it's in use.
var probed_at: Point? = none

// The latest press on the sheet, and how the plan was enlarged then.
var pressed: PointerEvent? = none
var pressed_zoom = Zoom()

live pointed: Finding? = if press.printed is some(town)
    and @pointed_at is some(at)
    and hand.tool is none | some(:name | :park)
    and name_box.being_named is none {
  finding.find(town, at)
} else {
  none
}

pub fn show(part: Zoom) { @zoom = part }

pub fn show_all() { @zoom = Zoom() }

pub fn show_square(square: Square) {
  middle = share_of(square.corner() + square_size / 2.0)
  @zoom = Zoom(scale: max(@zoom.scale, 2.2), x: middle.x, y: middle.y)
}

// Moves an enlarged plan, if the point is out of sight or nearly so.
pub fn keep_in_view(at: Point) {
  share = share_of(at)
  off_centre = max((share.x - @zoom.x).abs(), (share.y - @zoom.y).abs())
  if @zoom.scale > 1.0 and off_centre > 0.4 / @zoom.scale {
    @zoom = Zoom(scale: @zoom.scale, x: share.x, y: share.y)
  }
}

// How far across and down the paper a point is, from 0 to 1.
pub fn share_of(at: Point) -> Point {
  point((at.x - paper_left) / paper_width, (at.y - paper_top) / paper_height)
}

fn point_at(share: Point) -> Point {
  point(paper_left, paper_top) + share * point(paper_width, paper_height)
}

// Where an event on the sheet is, in the plan's metres.
fn point_of(event: PointerEvent) -> Point {
  point_at(point(event.x / max(event.width, 1.0), event.y / max(event.height, 1.0)))
}

fn press_sheet(event: PointerEvent) {
  @pressed = event
  @pressed_zoom = @zoom
  grip = grips.take_pressed()
  if event.button == 0 and hand.press(point_of(event), grip, event.id) { event.stop_propagation() }
  @pointed_at = if hand.is_busy { none } else { point_of(event) }
}

fn move_on_sheet(event: PointerEvent) {
  hand.drag(point_of(event), event.id)
  @pointed_at = if hand.is_busy { none } else { point_of(event) }
}

// A click's own position is rounded to a pixel, which may be on the next lot. So this goes by where
// the press was, unless the plan was then dragged.
fn click_sheet(event: PointerEvent) {
  start = @pressed.take() else return
  travel = point(event.client_x - start.client_x, event.client_y - start.client_y).length()
  if travel >= 8.0 { return }
  if hand.tool == :name { name_box.open_at(point_of(start)) }
  if hand.tool == :park {
    // The board takes a second click for a double one, and has just zoomed.
    @zoom = @pressed_zoom
    park_tool.use_at(point_of(start))
  }
}

pub view Board() {
  <Zoomable label="Drawing board" zoom={edit @zoom} most={most_zoom} fills wheel_zooms>
    <div
      class="sheet"
      role="presentation"
      class.armed={hand.tool is not none}
      aria-busy={press.is_behind}
      style.--zoom={@zoom.scale}
      on.pointerdown={press_sheet(event)}
      on.pointermove={move_on_sheet(event)}
      on.pointerleave={if not event.touch { @pointed_at = none }}
      on.pointerup={hand.release(event.id)}
      on.click={click_sheet(event)}
      on.pointercancel={hand.cancel_pointer(event.id)}
    >
      <svg class="printed" viewBox={view_box} role="img" aria-label="Plan of {studio.town_title}">
        if press.printed is some(printed) {
          // A new seed starts the paper afresh, so that its streets are seen to grow.
          <Paper key={press.printed_seed} drawing={printed.drawing} town_title={studio.town_title}/>
        }
      </svg>
      // What changes as the pointer moves is kept apart, so that the plan needn't be painted again.
      <svg class="overlay" viewBox={view_box} aria-hidden="true">
        if press.printed is some(printed) and desk.entry is some(name) {
          <EntryHighlight town={printed} name={name}/>
        }
        if press.printed is some(printed) and (name_box.being_named else @pointed) is some(it) {
          <FindingHighlight town={printed} finding={it}/>
        }
        if desk.panel == :design { <Guides/> }
      </svg>
      if desk.panel == :design { <Grips/> }
      <Probe
        start={point_at(point(@zoom.x, @zoom.y))}
        on.point={
          @pointed_at = value
          @probed_at = value
        }
      />
    </div>
  </Zoomable>
  if @pointed is some(it) {
    <p class="finding">
      <b>{it.title}</b><span>{it.detail}</span>
      if press.printed is some(town) and @probed_at is some(at) and @pointed_at == at {
        <KeyHint town={town} thing={it.thing} at={at}/>
      }
    </p>
  }
}
