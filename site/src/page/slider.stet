import ./pinch
import ./studio

// A slider previews its change while it's dragged, and keeps it when it's let go.
pub view Slider(label: Str, amount: Int, most: Int, least: Int = 0, unit: Str = "", on.slide: Int) {
  <label class="slider">
    <span>{label}</span>
    <output>"{amount}{unit}"</output>
    <input
      type="range"
      aria-label={label}
      min={least}
      max={most}
      value={amount}
      on.input={if not pinch.is_under_way { on.slide(value) }}
      on.change={studio.keep_preview()}
    />
  </label>
}
