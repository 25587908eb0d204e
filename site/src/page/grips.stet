// The markers and bends that are shown over the plan, to be dragged.
import icons { Icon }
import ../design { Place }
import ../editing { Grip, Influence, Water }
import ../geometry/point { Point, point }
import ./hand
import ./studio
import ./viewport

// The grip that the pointer has just gone down on. The sheet under it hears the same event next,
// and knows where on the plan that was.
var pressed: Grip? = none

pub fn take_pressed() -> Grip? { @pressed.take() }

pub view Grips() {
  for water in Water.all {
    for i, _ in editing.course(studio.design, water) key i {
      <Handle grip={:bend(water, i)} label="{water.title} bend {i + 1}" class="bend"/>
    }
  }
  for i in 0..studio.design.markers.size {
    title = editing.title(studio.design, :marker(i))
    <Handle grip={:centre(i)} label="{title} marker" class="centre">
      <InfluenceIcon influence={:marker(i)}/>
    </Handle>
    if hand.selected == :marker(i) {
      <Handle grip={:rim(i)} label="{title} reach and angle" class="rim"/>
    }
  }
}

pub view InfluenceIcon(influence: Influence) {
  match influence {
    :water(water) => <ToolIcon tool={:water(water)}/>
    :marker(i) => if studio.design.markers.get(i) is some(it) {
      <ToolIcon tool={:marker(it.pattern)}/>
    }
  }
}

pub view ToolIcon(tool: hand.Tool) {
  match tool {
    :marker(:grid) => <Icon name={icons.hash}/>
    :marker(:circle) => <Icon name={icons.target}/>
    :water(:shore) => <Icon name={icons.sailboat}/>
    :water(:river) => <Icon name={icons.waves}/>
    :name => <Icon name={icons.signpost}/>
    :park => <Icon name={icons.trees}/>
  }
}

// A rim may reach off the sheet, but once it's let go, its handle stays where it can be got at.
fn shown_at(grip: Grip) -> Point? {
  at = try editing.position(studio.design, grip)
  if hand.dragged == grip { at } else { Place.near(at).point() }
}

// Only keys do this, since the plan mustn't move under a pointer that has just pressed a grip.
fn keep_in_view(grip: Grip) { viewport.keep_in_view(shown_at(grip) else return) }

view Handle(grip: Grip, label: Str, children: view(), ...button) {
  share = viewport.share_of(shown_at(grip) else return)
  <button
    ...
    class="plain grip"
    class.selected={hand.selected == grip.owner()}
    aria-label={label}
    style.left="{100.0 * share.x}%"
    style.top="{100.0 * share.y}%"
    on.pointerdown={@pressed = grip}
    on.click={hand.select(grip.owner())}
    on.keydown={use_key(grip, event)}
    on.keyup={if event.key == "Tab" { keep_in_view(grip) }}
  >
    children()
  </button>
}

pub table arrow(key: Str) -> Point? {
  "ArrowLeft"  => point(-1.0, 0.0)
  "ArrowRight" => point(1.0, 0.0)
  "ArrowUp"    => point(0.0, -1.0)
  "ArrowDown"  => point(0.0, 1.0)
  else         => none
}

fn use_key(grip: Grip, event: KeyEvent) {
  if hand.is_busy { return }

  if arrow(event.key) is some(way) {
    hand.select(grip.owner())
    hand.nudge(grip, way * (if event.shift { 50.0 } else { 10.0 }))
  } else if event.key is "Delete" | "Backspace" {
    // The next grip takes this one's place, and a held key shouldn't remove that too.
    if not event.repeat { remove(grip) }
  } else {
    return
  }

  keep_in_view(grip)
  event.prevent_default()
  event.stop_propagation()
}

fn remove(grip: Grip) {
  hand.select(grip.owner())
  if grip is :bend(water, i) and editing.course(studio.design, water).size > 2 {
    studio.change(editing.without_bend(studio.design, water, i))
  } else {
    hand.remove_selected()
  }
}
