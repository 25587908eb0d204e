// The tool in the person's hand, what they have selected, and the gesture that's under way.
import widgets/toasts
import ../design { Pattern, least_reach, most_markers }
import ../editing { Grip, Influence, Water }
import ../geometry/point { Point, distance, point }
import ../rules/sheet { is_on_sheet }
import ./studio

// A tool is used once, and then put down, but for the Park tool.
pub type Tool = marker(Pattern) | water(Water) | name | park

type Gesture =
  | holding(grip: Grip, offset: Point)   // The offset is from the pointer to the grip.
  | unpinning(grip: Grip, start: Point)  // The grip is off the sheet, and shown at its edge.
  | placing(marker: Int, start: Point)
  | drawing(water: Water, stroke: List<Point>)

pub var tool: Tool? = none
var last_selected: Influence? = none
var gesture: Gesture? = none
var pointer_id = 0

// Undo may have taken away what was selected.
pub live selected: Influence? = if @last_selected is some(it)
    and editing.influences(studio.design).has(it) {
  it
} else {
  none
}

// A marker is selected by its number, which mustn't come to mean another one.
task forget_selection {
  restart on studio.renumberings

  @last_selected = none
}

pub live is_busy = @gesture is not none
pub live dragged: Grip? = if @gesture is some(:holding(grip, _)) { grip } else { none }
pub live stroke: List<Point> = if @gesture is some(:drawing(_, points)) { points } else { [] }

pub fn select(influence: Influence?) {
  @last_selected = influence
  @tool = none
}

// The tool and the selection at one moment, to go back to.
pub type Snapshot { tool: Tool?, selected: Influence? }

pub fn snapshot() -> Snapshot { Snapshot { tool: @tool, selected: @selected } }

pub fn restore(earlier: Snapshot) {
  @tool = earlier.tool
  @last_selected = earlier.selected
}

// Picking up the tool that's in hand puts it down.
pub fn pick_up(picked: Tool) {
  @tool = if @tool == picked { none } else { picked }
  @last_selected = none
}

// Returns whether the press belongs to a gesture. If it doesn't, it's free to pan the board.
pub fn press(at: Point, grip: Grip?, id: Int) -> Bool {
  if @is_busy { return true }

  @pointer_id = id
  studio.keep_preview()
  match @tool {
    some(:marker(pattern)) => if place(pattern, at) is some(i) { @gesture = :placing(i, at) }
    some(:water(water)) => @gesture = :drawing(water, [at])
    some(:name | :park) => {}  // It waits for a click, so the plan can still be moved about.
    none => {
      @last_selected = grip.map(it => it.owner())
      if grip is some(held) and editing.position(studio.design, held) is some(position) {
        @gesture = if is_on_sheet(position) {
          :holding(held, position - at)
        } else {
          :unpinning(held, at)
        }
      }
    }
  }

  @is_busy
}

// Previews a new marker, and returns its number.
fn place(pattern: Pattern, at: Point) -> Int? {
  added = editing.adding_marker(studio.design, pattern, at) else {
    toasts.show("A town has room for {most_markers} markers. Remove one to place another.")
    @tool = none
    return none
  }

  studio.preview(added)
  select(:marker(added.markers.size - 1))
  added.markers.size - 1
}

pub fn drag(at: Point, id: Int) {
  if id != @pointer_id { return }

  match @gesture else return {
    :holding(grip, offset) => studio.preview(editing.moved(studio.design, grip, at + offset))
    :drawing(water, points) => @gesture = :drawing(water, points + [at])
    :unpinning(grip, start) => if at != start { pull(grip, at) }
    :placing(marker, start) => {
      // Dragging out from a new marker sets its reach, but a shaky click shouldn't.
      if distance(start, at) > F64(least_reach) / 2.0 { pull(:rim(marker), at) }
    }
  }
}

// Brings the grip to the pointer, and keeps it there.
fn pull(grip: Grip, at: Point) {
  @gesture = :holding(grip, point(0.0, 0.0))
  drag(at, @pointer_id)
}

pub fn release(id: Int) {
  if id != @pointer_id { return }

  finished = @gesture.take() else return
  if finished is :drawing(water, points) { draw(water, points) } else { studio.keep_preview() }
}

fn draw(water: Water, points: [Point]) {
  changed = editing.drawing_water(studio.design, water, points) else {
    toasts.show(
      "Hold the pointer down, and drag it along where the {water.title.lower_ascii()} should run."
    )
    return
  }

  studio.change(changed)
  select(:water(water))
}

// Puts back whatever the gesture had changed.
pub fn abandon_gesture() {
  if @gesture.take() is not none { studio.drop_preview() }
}

pub fn cancel_pointer(id: Int) {
  if id == @pointer_id { abandon_gesture() }
}

// Uses the tool without a pointer.
pub fn use_tool_anywhere() {
  match @tool else return {
    :marker(pattern) => {
      _ = place(pattern, editing.roomiest_point(studio.design))
      studio.keep_preview()
    }
    :water(water) => draw(water, usual_course(water))
    :name | :park => Window.focus("probe")
  }
}

fn usual_course(water: Water) -> List<Point> {
  match water {
    :shore => [point(0.0, 700.0), point(400.0, 770.0), point(800.0, 710.0), point(1200.0, 790.0)]
    :river => [point(540.0, 0.0), point(660.0, 300.0), point(560.0, 600.0), point(640.0, 900.0)]
  }
}

pub fn nudge(grip: Grip, step: Point) {
  position = editing.position(studio.design, grip) else return
  studio.change(editing.moved(studio.design, grip, position + step))
}

pub fn remove_selected() {
  influence = @selected else return
  studio.change(editing.without(studio.design, influence))
  @last_selected = none
}
