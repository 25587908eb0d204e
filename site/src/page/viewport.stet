// Which part of the plan is in view, and where on the paper a point of the plan is.
import page
import extra/gestures { Motion }
import extra/zoomable { Zoom, Zoomable }
import extra/zoomable/zoom { Extent }
import ../drawing/margin { paper_height, paper_left, paper_top, paper_width }
import ../geometry/point { Point, point }
import ../rules/sheet { Square, square_size }

const most_zoom = 8.0

var zoom = Zoom()

// The zoom as the latest press found it, or as the latest pinch left it.
var meant = Zoom()

pub live scale = @zoom.scale
pub live middle = point_at(point(@zoom.x, @zoom.y))

pub view Viewport(children: view()) {
  <Zoomable label="Drawing board" zoom={edit @zoom} most={most_zoom} fills wheel_zooms>
    children()
  </Zoomable>
}

pub fn show_all() { @zoom = Zoom() }

pub fn show_square(square: Square) {
  share = share_of(square.corner() + square_size / 2.0)
  @zoom = Zoom(scale: max(@zoom.scale, 2.2), x: share.x, y: share.y)
}

// Moves an enlarged plan, if the point is out of sight or nearly so.
pub fn keep_in_view(at: Point) {
  share = share_of(at)
  off_centre = max((share.x - @zoom.x).abs(), (share.y - @zoom.y).abs())
  if @zoom.scale > 1.0 and off_centre > 0.4 / @zoom.scale {
    @zoom = Zoom(scale: @zoom.scale, x: share.x, y: share.y)
  }
}

// Call this as a press or a pinch begins.
pub fn remember_zoom() { @meant = @zoom }

// The frame zooms at any two quick taps, even if they were for a tool or were part of pinches.
pub fn take_back_double_tap() { @zoom = @meant }

// The motion is in the window's pixels.
pub fn follow_pinch(motion: Motion) {
  frame = page.rect("main") else return
  paper = page.rect(".sheet") else return
  @meant.follow(
    Motion { ..motion, x: motion.x - frame.x, y: motion.y - frame.y },
    Extent(frame.width, paper.width / @zoom.scale),
    Extent(frame.height, paper.height / @zoom.scale),
    most_zoom,
  )
  @zoom = @meant
}

// How far across and down the paper a point is, from 0 to 1.
pub fn share_of(at: Point) -> Point {
  point((at.x - paper_left) / paper_width, (at.y - paper_top) / paper_height)
}

fn point_at(share: Point) -> Point {
  point(paper_left, paper_top) + share * point(paper_width, paper_height)
}

// Where an event on the sheet is, in the plan's metres.
pub fn point_of(event: PointerEvent) -> Point {
  point_at(point(event.x / max(event.width, 1.0), event.y / max(event.height, 1.0)))
}
