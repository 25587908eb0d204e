// All the slow work that a design needs, as one function that a worker runs as Wasm.
import ./design { Design }
import ./drawing/drawing { Drawing, draw }
import ./drawing/flow { crosses }
import ./growth/bridges { Bridge }
import ./growth/plan { grow }
import ./growth/terrain { Terrain }
import ./rules/block { Block }
import ./rules/index { Entry }
import ./rules/road { Road }

// A town and its drawing. Only plain data can leave Wasm, so this has copies of the town's parts.
pub data Atlas {
  roads: List<Road>,
  blocks: List<Block>,
  index: List<Entry>,
  bridges: Map<Text, Bridge>,
  drawing: Drawing,
  flow: Text = "",
}

export fn atlas_of(design: Design) -> Atlas {
  terrain = Terrain(design)
  grown = grow(design, terrain)
  Atlas {
    roads: grown.town.network.roads,
    blocks: grown.town.blocks,
    index: grown.town.index,
    bridges: grown.bridges,
    drawing: draw(grown, terrain, design.seed),
    flow: crosses(design, terrain),
  }
}
