import ./drawing/drawing { draw }
import ./growth/plan { grow }
import ./growth/terrain { Terrain }
import ./page/paper { Paper }
import ./samples

view Page() {
  live terrain = Terrain(samples.Sample.harbour.design())
  live drawing = draw(
    grow(samples.Sample.harbour.design(), @terrain),
    @terrain,
    samples.Sample.harbour.design().seed,
  )

  <svg viewBox="-32 -32 1264 1004" role="img" aria-label="Town plan">
    <Paper drawing={@drawing} town_name="Saltcombe"/>
  </svg>
}
