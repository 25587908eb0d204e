// The finished plan, as layers of ink from the bottom up, and the names that go over them.
import ../geometry/polyline
import ../growth/labels { Label }
import ../growth/plan { Plan }
import ../growth/terrain { Terrain }
import ../growth/trace { Pose, poses_along }
import ../naming/gazetteer { Gazetteer }
import ../naming/things { townscape_of }
import ../rules/road { Kind }
import ../rules/town { Town }
import ./buildings
import ./ink { Layer }
import ./landscape
import ./margin
import ./own_labels { labels_for }
import ./paving
import ./widths { width_of }

// A name, which is centred on a path.
pub data Caption { text: Text, kind: Kind, size: F64, path: Text }

// The width that one of the person's own names is drawn at.
pub fn Caption.width(self) -> F64 { (@size * width_of(@text)).round_to(1) }

pub data Drawing { layers: List<Layer>, captions: List<Caption>, own_captions: List<Caption> = [] }

// How far a baseline is below the middle of its street, as a share of the letters' size.
const baseline_drop = 0.3

// `town` is the plan's town once the person's choices have been applied.
pub fn draw(plan: Plan, town: Town, names: Gazetteer, terrain: Terrain, seed: u32) -> Drawing {
  country = [landscape.hills(terrain, seed), landscape.woods(terrain, seed)]
  (blocks, roads) = (town.blocks, town.network.roads)
  named = Set.of(names.places().map(it => it.thing))
  built = buildings.ground(blocks, roads)
    + buildings.blocks(blocks, plan.town.blocks, seed, named)
    + paving.streets(roads)
    + [buildings.tiny_parks(blocks, roads)]
  labels = labels_for(plan.labels, townscape_of(town), names)
  leaders = labels.leaders.map(it => ink.disc(it[0], 0.5) + ink.line(it)).join("")
  Drawing {
    layers: country
      + landscape.water(terrain)
      + built
      + margin.layers()
      + [Layer { ink: :leader, path: leaders }],
    captions: labels.page.map(caption_of),
    own_captions: labels.own.map(caption_of),
  }
}

// The path is longer than the label at each end, since a letter that's beyond it isn't drawn, and
// fonts differ in width.
fn caption_of(label: Label) -> Caption {
  lowered = poses_along(label.baseline).map(pose => {
    Pose { ..pose, at: pose.at + pose.forward.perpendicular() * baseline_drop * label.size }
  })

  (first, last) = (lowered[0], lowered[lowered.size - 1])
  line =
    [first.at - first.forward * 20.0] + lowered.map(it => it.at) + [last.at + last.forward * 20.0]
  Caption {
    text: label.text,
    kind: label.kind,
    size: label.size,
    path: ink.line(polyline.simplify(line, 0.05)),
  }
}
