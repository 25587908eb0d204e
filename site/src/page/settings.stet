// The controls for the town as a whole.
import ../design { Design, Name, least_block_size, longest_name, most_block_size, most_percent }
import ../growth/names
import ./desk
import ./slider { Slider }
import ./studio

pub view TownSettings() {
  live current = studio.design

  <section class="stack">
    <h2>"The town"</h2>
    <label>
      "Name"
      // The browser's own Redo reaches this field from anywhere, even from a menu.
      <input
        maxlength={longest_name}
        placeholder={names.town_name(@current.seed)}
        value={@current.name}
        on.beforeinput={if desk.is_covered() { event.prevent_default() }}
        on.input={if Name.of(value) is some(name) { studio.retitle(name) }}
        on.blur={studio.finish_retitling()}
      />
    </label>
    <Slider
      label="Block size"
      amount={@current.block_size}
      least={least_block_size}
      most={most_block_size}
      unit=" m"
      on.slide={studio.preview(Design { ..@current, block_size: value })}
    />
    <Slider
      label="Crookedness"
      amount={@current.crookedness}
      most={most_percent}
      unit="%"
      on.slide={studio.preview(Design { ..@current, crookedness: value })}
    />
  </section>
}
