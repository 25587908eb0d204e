// What's pencilled over the plan while it's being designed.
import ../design { Marker }
import ../drawing/ink
import ../editing
import ../geometry/polyline
import ../rules/sheet
import ./desk
import ./hand
import ./press
import ./studio

// The field, the stroke that's being drawn, and the shape of what's selected.
pub view Guides() {
  if desk.shows_flow and press.printed is some(town) {
    <rect class="veil" width={sheet.width} height={sheet.height}/>
    <path class="flow-crosses" d={town.flow}/>
  }
  if hand.stroke.size > 1 { <path class="stroke" d={ink.line(hand.stroke)}/> }

  selected = hand.selected else return

  match selected {
    :marker(i) => if studio.design.markers.get(i) is some(marker) { <Reach marker={marker}/> }
    :water(water) => {
      bends = editing.course(studio.design, water).map(it => it.point())
      <path class="guide" d={ink.line(polyline.curve_through(bends))}/>
    }
  }
}

view Reach(marker: Marker) {
  reach = F64(marker.reach)
  rounding = if marker.pattern == :circle { reach } else { 0.55 * reach }

  <g transform="translate({marker.at.x} {marker.at.y}) rotate({marker.angle})">
    <rect
      class="guide reach"
      x={-reach}
      y={-reach}
      width={2.0 * reach}
      height={2.0 * reach}
      rx={rounding}
    />
    <path class="guide" d="M0 0H{reach}"/>
  </g>
}
