// All the slow work that a design needs, as one function that a worker runs as Wasm.
import ./design { Design }
import ./drawing/drawing { Drawing, draw }
import ./drawing/flow { crosses }
import ./growth/bridges { Bridge }
import ./growth/plan { grow }
import ./growth/terrain { Terrain }
import ./naming/gazetteer { Gazetteer, gazetteer_of }
import ./naming/things { Townscape, townscape_of }
import ./parks/granting { as_chosen }
import ./rules/block { Block }
import ./rules/index { Entry }
import ./rules/road { Road }

// A town and its drawing. Only plain data can leave Wasm, so this has copies of the town's parts.
// In those, a street has the name that it grew with. Only the gazetteer's names are to be shown.
pub data Atlas {
  roads: List<Road>,
  blocks: List<Block>,
  before_choices: Map<Int, Block> = Map(),  // Only for `blocks_as_made`.
  index: List<Entry>,
  bridges: Map<Text, Bridge>,
  gazetteer: Gazetteer,
  drawing: Drawing,
  flow: Text = "",
}

pub fn Atlas.townscape(self) -> Townscape {
  Townscape { roads: @roads, blocks: @blocks, index: @index }
}

// The blocks of the page's own town, which the Park tool goes by.
pub fn Atlas.blocks_as_made(self) -> List<Block> {
  List.filled_by(@blocks.size, i => @before_choices.get(i) else @blocks[i])
}

// Grows the page's own town, applies the person's choices, settles their names, and draws it all.
export fn atlas_of(design: Design) -> Atlas {
  terrain = Terrain(design)
  plan = grow(design, terrain)
  town = as_chosen(plan.town, design)
  gazetteer = gazetteer_of(design.own_names(), townscape_of(town))
  drawing = draw(plan, town, gazetteer, terrain, design.seed)
  Atlas {
    roads: town.network.roads,
    blocks: town.blocks,
    before_choices: differences(plan.town.blocks, town.blocks),
    index: town.index,
    bridges: plan.bridges,
    gazetteer,
    drawing,
    flow: crosses(design, terrain),
  }
}

// The blocks that choices have changed, as they were made. Sending all the blocks out of the worker
// a second time would make each growth up to a tenth slower.
fn differences(made: [Block], chosen: [Block]) -> Map<Int, Block> {
  var changed = Map<Int, Block>()
  for i, block in made {
    if block != chosen[i] { changed[i] = block }
  }

  changed
}
