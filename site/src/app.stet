import ./drawing/drawing { draw }
import ./growth/plan { grow }
import ./growth/terrain { Terrain }
import ./page/paper { Paper }
import ./samples

view Page() {
  live terrain = Terrain(samples.harbour)
  live drawing = draw(grow(samples.harbour, @terrain), @terrain, samples.harbour.seed)

  <svg viewBox="-32 -32 1264 1004" role="img" aria-label="Town plan">
    <Paper drawing={@drawing} town_name="Saltcombe"/>
  </svg>
}
