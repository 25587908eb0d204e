// Blocks, with their lots and houses, or their trees.
import random { Rng }
import ../geometry/point { Point, distance, point }
import ../geometry/polygon
import ../geometry/polyline
import ../growth/faces { faces_of, outline_of }
import ../naming/things { Thing }
import ../rules/block { Block }
import ../rules/ground { find_ground }
import ../rules/road { Road }
import ./house { house_on }
import ./ink { Ink, Layer }

// In a block whose lots are larger than this on average, houses stand apart.
const detached_area = 245.0
const house_inks: List<Ink> = [:house, :pale_house, :dark_house]

// Ground that's this far beyond every kerb shows clear of the kerb line.
const clear_margin = 0.55

// A block's outline is square where the kerb goes round a bend. So its colour is laid under it
// right up to the middle of its streets, and their paving then covers what's too much.
pub fn ground(all: [Block], roads: [Road]) -> List<Layer> {
  var gardens = "", lawns = ""
  for face in faces_of(roads) {
    outline = outline_of(face, roads)
    block = all.first_where(it => polygon.contains(outline, it.outline[0])) else continue
    edit path = if block.is_park() { lawns } else { gardens }
    path.add(ink.shape(outline))
  }

  [Layer { ink: :garden, path: gardens }, Layer { ink: :lawn, path: lawns }]
}

// The paths of some blocks, one for each ink.
type Paths {
  parks: Text = "",
  trees: Text = "",
  lots: Text = "",
  named_houses: Text = "",
  houses: List<Text> = List.filled(house_inks.size, ""),
}

// Chance is drawn on for one block after another, as the page made them. So one that the person has
// turned into a park, or built on, uses up its old share, and has a stream of its own.
pub fn blocks(all: [Block], as_made: [Block], seed: u32, named: Set<Thing>) -> List<Layer> {
  var rng = random.stream(seed, 6)
  var shown = Paths {}, unseen = Paths {}
  for i, block in all {
    if as_made[i].is_park() != block.is_park() {
      unseen.add(i, as_made[i], named, edit rng)
      var own_rng = random.stream(seed, 100 + i)
      shown.add(i, block, named, edit own_rng)
    } else {
      shown.add(i, block, named, edit rng)
    }
  }

  [
    Layer { ink: :park, path: shown.parks },
    Layer { ink: :tree, path: shown.trees },
    Layer { ink: :lot, path: shown.lots },
    Layer { ink: :named_house, path: shown.named_houses },
  ] + List.filled_by(house_inks.size, i => Layer { ink: house_inks[i], path: shown.houses[i] })
}

fn Paths.add(edit self, i: Int, block: Block, named: Set<Thing>, edit rng: Rng) {
  if block.is_park() {
    @parks.add(ink.shape(block.outline))
    @trees.add(trees_in(block.outline, edit rng))
  }

  is_detached = polygon.area(block.outline) > detached_area * F64(block.lots().size)
  for number, lot in block.lots() {
    @lots.add(ink.shape(lot.outline))

    // A named house has its shade drawn too, or all those after it would change.
    shade = rng.below(@houses.size)
    edit path = if named.has(:lot(i, number)) { @named_houses } else { @houses[shade] }
    path.add(ink.shape(house_on(lot, is_detached, edit rng)))
  }
}

// A park that its kerb line would hide gets a dot, to go over the streets.
pub fn tiny_parks(all: [Block], roads: [Road]) -> Layer {
  hidden = all.filter(block => {
    block.is_park() and find_ground(block.outline, roads, margin: clear_margin) is none
  })

  spots = hidden.map(it => find_ground(it.outline, roads) else panic("every park has ground"))
  Layer { ink: :tiny_park, path: spots.map(at => ink.disc(at, 0.8)).join("") }
}

// Trees line a park's edge, and are scattered thinly over the middle.
fn trees_in(outline: [Point], edit rng: Rng) -> Text {
  if outline.is_empty() { return "" }

  edge = outline + [outline[0]]
  var (low, high) = (outline[0], outline[0])
  for corner in outline { (low, high) = (low.min(corner), high.max(corner)) }

  var trees = List<Point>()
  size = high - low
  for _ in 0..(size.x * size.y / 14.0).to_int_clamped(0, 3000) {
    at = low + size * point(rng.float(), rng.float())
    if not polygon.contains(outline, at) { continue }

    depth = distance(at, polyline.nearest(edge, at))
    is_wanted = depth > 2.6 and (depth < 7.0 or rng.chance(0.09))
    if is_wanted and trees.all(other => distance(other, at) > 5.2) { trees.push(at) }
  }

  trees.map(at => ink.disc(at, 1.7 + 0.9 * rng.float())).join("")
}
