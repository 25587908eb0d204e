// The controls for the town as a whole.
import ../design { Design, Name, longest_name }
import ../growth/names
import ./hand
import ./slider { Slider }
import ./studio

// A name is saved at each pause in the typing, so it isn't lost if the field is never left.
action rename(typed: Text) {
  restart if running

  name = Name.of(typed) else return
  studio.preview(Design { ..studio.design, name })
  await sleep(700ms)
  if not hand.is_busy { studio.keep_preview() }
}

pub view TownSettings() {
  live current = studio.design

  <section class="stack">
    <h2>"The town"</h2>
    <label>
      "Name"
      <input
        maxlength={longest_name}
        placeholder={names.town_name(@current.seed)}
        value={@current.name}
        on.input={rename(value)}
        on.change={studio.keep_preview()}
      />
    </label>
    <Slider
      label="Block size"
      amount={@current.block_size}
      least={36}
      most={72}
      unit=" m"
      on.slide={studio.preview(Design { ..@current, block_size: value })}
    />
    <Slider
      label="Crookedness"
      amount={@current.crookedness}
      least={0}
      most={100}
      unit="%"
      on.slide={studio.preview(Design { ..@current, crookedness: value })}
    />
  </section>
}
