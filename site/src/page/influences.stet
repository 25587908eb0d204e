// Lists the design's influences, and has the controls for the one that's selected.
import icons { Icon }
import ../design {
  Design, Marker, least_bridges, least_reach, least_river_width, most_bends, most_bridges,
  most_degrees, most_reach, most_river_width,
}
import ../editing { Influence, Water, with_marker }
import ./grips { InfluenceIcon }
import ./hand
import ./press
import ./slider { Slider }
import ./studio

pub view Influences() {
  all = editing.influences(studio.design)

  if all.is_empty() { return }

  <section class="stack">
    <h2>"On this plan"</h2>
    <div class="chips">
      for i, influence in all key i { <Chip influence={influence}/> }
    </div>
    match hand.selected {
      none => <p class="muted">
        "Drag the markers on the plan, and the streets will follow. Choose one to turn it or to change its reach."
      </p>
      some(:marker(i)) => <MarkerControls number={i}/>
      some(:water(:shore)) => <ShoreControls/>
      some(:water(:river)) => <RiverControls/>
    }
  </section>
}

view Chip(influence: Influence) {
  live is_selected = hand.selected == influence
  live title = editing.title(studio.design, influence)

  <button
    class="small"
    aria-label="Select {@title}"
    aria-pressed={@is_selected}
    on.click={hand.select(if @is_selected { none } else { influence })}
  >
    <InfluenceIcon influence={influence}/>{@title}
  </button>
}

view MarkerControls(number: Int) {
  marker = studio.design.markers.get(number) else return

  <Slider
    label="Reach"
    amount={marker.reach}
    least={least_reach}
    most={most_reach}
    unit=" m"
    on.slide={studio.preview(with_marker(studio.design, number, it => Marker {
      ..it,
      reach: value,
    }))}
  />
  <Slider
    label="Angle"
    amount={marker.angle}
    most={most_degrees}
    unit="°"
    on.slide={studio.preview(with_marker(studio.design, number, it => Marker {
      ..it,
      angle: value,
    }))}
  />
  <div class="row"><RemoveButton/></div>
}

view ShoreControls() {
  <div class="row">
    <button class="small" on.click={studio.change(editing.swapping_sea(studio.design))}>
      <Icon name={icons.arrow_left_right}/>"Swap land and sea"
    </button>
    <AddBendButton water={:shore}/>
    <RemoveButton/>
  </div>
}

view RiverControls() {
  <Slider
    label="Width"
    amount={studio.design.river_width}
    least={least_river_width}
    most={most_river_width}
    unit=" m"
    on.slide={studio.preview(Design { ..studio.design, river_width: value })}
  />
  <Slider
    label="Bridges wanted"
    amount={studio.design.bridges}
    least={least_bridges}
    most={most_bridges}
    on.slide={studio.preview(Design { ..studio.design, bridges: value })}
  />
  <Bridges/>
  <div class="row"><AddBendButton water={:river}/><RemoveButton/></div>
}

// In the order that they were built, with the reason for each.
view Bridges() {
  town = press.printed else return

  <ol class="bridges">
    for name, bridge in town.bridges {
      <li>
        <span>{town.gazetteer.street_name(name)}</span>
        <small>
          if bridge.detour is some(metres) {
            "was {metres.with_commas()} m round"
          } else {
            "had no way round"
          }
        </small>
      </li>
    }
  </ol>
  if town.bridges.size < studio.design.bridges and not press.is_behind {
    <p class="muted">"No other place between the quays needs a bridge."</p>
  } else if town.bridges.size > studio.design.bridges and not press.is_behind {
    <p class="muted">"It takes this many to hold the town together."</p>
  }
}

view AddBendButton(water: Water) {
  <button
    class="small"
    disabled={editing.course(studio.design, water).size >= most_bends}
    on.click={studio.change(editing.adding_bend(studio.design, water))}
  >
    <Icon name={icons.plus}/>"Add a bend"
  </button>
}

view RemoveButton() {
  <button class="small" on.click={hand.remove_selected()}>
    <Icon name={icons.trash_2}/>"Remove"
  </button>
}
