// All the slow work that a design needs, as one function that a worker runs as Wasm.
import ./design { Design }
import ./drawing/drawing { Drawing, draw }
import ./drawing/flow { crosses }
import ./growth/bridges { Bridge }
import ./growth/plan { grow }
import ./growth/terrain { Terrain }
import ./naming/gazetteer { Gazetteer, gazetteer_of }
import ./naming/things { Townscape, townscape_of }
import ./rules/block { Block }
import ./rules/index { Entry }
import ./rules/road { Road }

// A town and its drawing. Only plain data can leave Wasm, so this has copies of the town's parts.
// In those, a street has the name that it grew with. Only the gazetteer's names are to be shown.
pub data Atlas {
  roads: List<Road>,
  blocks: List<Block>,
  replaced: Map<Int, Block> = Map(),
  index: List<Entry>,
  bridges: Map<Text, Bridge>,
  gazetteer: Gazetteer,
  drawing: Drawing,
  flow: Text = "",
}

pub fn Atlas.townscape(self) -> Townscape {
  Townscape { roads: @roads, blocks: @blocks, index: @index }
}

// As they'd be without the person's choices.
pub fn Atlas.blocks_as_made(self) -> List<Block> {
  List.filled_by(@blocks.size, i => @replaced.get(i) else @blocks[i])
}

export fn atlas_of(design: Design) -> Atlas {
  terrain = Terrain(design)
  grown = grow(design, terrain)
  gazetteer = gazetteer_of(design.own_names(), townscape_of(grown.town))
  Atlas {
    roads: grown.town.network.roads,
    blocks: grown.town.blocks,
    replaced: grown.replaced,
    index: grown.town.index,
    bridges: grown.bridges,
    drawing: draw(grown, terrain, design.seed, names: gazetteer),
    gazetteer,
    flow: crosses(design, terrain),
  }
}
