// The drawing board, on which the plan can be moved about and enlarged.
import extra/zoomable { Zoom, Zoomable }
import ../drawing/margin { paper_height, paper_left, paper_top, paper_width }
import ../rules/sheet { Square, square_size }
import ./desk
import ./highlights { StreetHighlight }
import ./paper { Paper }
import ./press
import ./studio

const view_box = "{paper_left} {paper_top} {paper_width} {paper_height}"

var zoom = Zoom()

pub fn show_all() { @zoom = Zoom() }

pub fn show_square(square: Square) {
  middle = square.corner() + square_size / 2.0
  (x, y) = ((middle.x - paper_left) / paper_width, (middle.y - paper_top) / paper_height)
  @zoom = Zoom(scale: max(@zoom.scale, 2.2), x: x, y: y)
}

pub view Board() {
  <Zoomable label="Drawing board" zoom={edit @zoom} fills wheel_zooms>
    <div class="sheet" aria-busy={press.is_behind}>
      <svg class="printed" viewBox={view_box} role="img" aria-label="Plan of {studio.town_name}">
        if press.printed is some(printed) {
          <Paper drawing={printed.drawing} town_name={studio.town_name}/>
        }
      </svg>
      // What changes as the pointer moves is kept apart, so that the plan needn't be painted again.
      <svg class="overlay" viewBox={view_box} aria-hidden="true">
        if press.printed is some(printed) and desk.street is some(name) {
          <StreetHighlight town={printed} name={name}/>
        }
      </svg>
    </div>
  </Zoomable>
}
