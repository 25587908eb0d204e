// The drawing board, on which the plan can be moved about and enlarged.
import extra/zoomable { Zoomable }
import ../drawing/margin { paper_height, paper_left, paper_top, paper_width }
import ./paper { Paper }
import ./press
import ./studio

pub view Board() {
  <Zoomable label="Drawing board" fills wheel_zooms>
    <div class="sheet" aria-busy={press.is_behind}>
      <svg
        viewBox="{paper_left} {paper_top} {paper_width} {paper_height}"
        role="img"
        aria-label="Plan of {studio.town_name}"
      >
        if press.printed is some(printed) {
          <Paper drawing={printed.drawing} town_name={studio.town_name}/>
        }
      </svg>
    </div>
  </Zoomable>
}
