// The buttons that add an influence, a name or a park, and what the board says while one is being
// added.
import ./commands
import ./desk
import ./grips { ToolIcon }
import ./hand { Tool }
import ./park_tool { YourChoices }
import ./press
import ./studio

pub view Tools() {
  <section class="stack">
    <h2>"Add an influence, a name or a park"</h2>
    <div class="tools">
      <ToolButton tool={:marker(:grid)} data-tip="Streets run straight here" data-tip-keys="G"/>
      <ToolButton
        tool={:marker(:circle)}
        data-tip="Streets circle a roundabout here"
        data-tip-keys="C"
      />
      <ToolButton tool={:water(:shore)} data-tip="Streets follow the sea" data-tip-keys="S"/>
      <ToolButton
        tool={:water(:river)}
        data-tip="Streets follow its banks, and bridge it"
        data-tip-keys="R"
      />
      <ToolButton
        tool={:name}
        aria-label="Name tool"
        data-tip="Name a street, a lot or a park"
        data-tip-keys="T"
      />
      <ToolButton tool={:park} data-tip="Make a block a park, or build on one" data-tip-keys="P"/>
    </div>
    <label>
      <input
        type="checkbox"
        role="switch"
        checked={desk.shows_flow}
        on.change={desk.show_flow(checked)}
      />
      "Show how their directions blend"
    </label>
    <YourChoices/>
  </section>
}

view ToolButton(tool: Tool, ...button) {
  title = match tool {
    :marker(pattern) => pattern.title
    :water(water) => water.title
    :name => "Name"
    :park => "Park"
  }
  <button ... aria-pressed={hand.tool == tool} on.click={commands.run(:pick_up(tool))}>
    <ToolIcon tool={tool}/>{title}
  </button>
}

table instruction(tool: Tool) -> Str {
  :marker(:grid)   => "Click to place a grid, or drag to size and turn it."
  :marker(:circle) => "Click to place a circle, or drag to size it."
  :water(:shore)   => "Drag across the sheet to draw the shoreline."
  :water(:river)   => "Drag across the sheet to draw the river."
  :name            => "Click a street, a lot or a park to name it."
  :park            => "Click a lot for a park, or a park for houses."
}

pub view Prompt() {
  <div class="prompt" role="status">
    if hand.tool is some(tool) {
      if not hand.is_busy {
        <p>
          <span>{instruction(tool)}</span>
          <button class="small" on.click={hand.use_tool_anywhere()}>
            if tool is :name | :park { "Use the keyboard" } else { "Place it for me" }
          </button>
          if tool == :park {
            <button class="small" on.click={hand.select(none)}>"Done"</button>
          }
        </p>
      }
    } else if press.has_failed {
      <p>"This town couldn't be grown. Try Regrow, or reload the page."</p>
    } else if studio.design.markers.is_empty() {
      <p>"Add a grid or a circle, and a town will grow round it."</p>
    } else if not press.is_behind and press.printed is some(town) and town.roads.is_empty() {
      <p>"There's too little land. Drag a marker away from the water or the sheet's edge."</p>
    }
  </div>
}
