// The drawing board: the printed plan, with all that's shown over it and done to it.
import ../drawing/margin { paper_height, paper_left, paper_top, paper_width }
import ./desk
import ./grips { Grips }
import ./guides { Guides }
import ./hand
import ./highlights { EntryHighlight, FindingHighlight }
import ./name_box
import ./paper { Paper }
import ./pointer
import ./press
import ./probe { Probe }
import ./reading { Reading }
import ./studio
import ./viewport { Viewport }

const view_box = "{paper_left} {paper_top} {paper_width} {paper_height}"

pub view Board() {
  <Viewport>
    <div
      class="sheet"
      role="presentation"
      class.armed={hand.tool is not none}
      aria-busy={press.is_behind}
      style.--zoom={viewport.scale}
      on.pointerdown={pointer.press(event)}
      on.pointermove={pointer.move(event)}
      on.pointerleave={pointer.leave(event)}
      on.pointerup={hand.release(event.id)}
      on.click={pointer.click(event)}
      on.pointercancel={hand.cancel_pointer(event.id)}
    >
      <svg class="printed" viewBox={view_box} role="img" aria-label="Plan of {studio.town_title}">
        if press.printed is some(printed) {
          // A new seed starts the paper afresh, so that its streets are seen to grow.
          <Paper key={press.printed_seed} drawing={printed.drawing} town_title={studio.town_title}/>
        }
      </svg>
      // What changes as the pointer moves is kept apart, so that the plan needn't be painted again.
      <svg class="overlay" viewBox={view_box} aria-hidden="true">
        if press.printed is some(printed) and desk.entry is some(name) {
          <EntryHighlight town={printed} name={name}/>
        }
        if press.printed is some(printed)
            and (name_box.being_named else reading.pointed) is some(it) {
          <FindingHighlight town={printed} finding={it}/>
        }
        if desk.panel == :design { <Guides/> }
      </svg>
      if desk.panel == :design { <Grips/> }
      <Probe/>
    </div>
  </Viewport>
  <Reading/>
}
