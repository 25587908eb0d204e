// Makes each block what the person chose, once the page has made the whole town.
import random
import ../design { Design }
import ../geometry/point { Point }
import ../geometry/polygon
import ../growth/kerbs { plot_within }
import ../growth/zoning { frontage_at, lawns_of }
import ../rules/block { Block, develop, is_buildable }
import ../rules/ground { find_ground, is_ground }
import ../rules/plot { Plot }
import ../rules/town { Town, is_fit_for_town }
import ./choices { Wish }
import ./layout { Layout }

pub fn as_chosen(town: Town, design: Design) -> Town {
  spec made = Layout(town.network.roads, town.blocks)
  claim if design.choices().is_empty() { identical(result, town) }

  // No street moves, and nothing changes in a block that holds no choice.
  claim identical(result.network, town.network) and result.blocks.size == town.blocks.size
  claim every i, block in town.blocks {
    identical(result.blocks[i], block)
      or (any choice in design.choices() { made.block_at(choice.at) == i })
  }

  // The newest choice in a block decides what it becomes.
  claim every i, block in result.blocks {
    if made.is_wished(i, :park, design.choices()) { is_made_a_park(town.blocks[i], block) }
  }

  claim every i, block in result.blocks {
    if made.is_wished(i, :houses, design.choices()) { is_given_houses(town.blocks[i], block, made) }
  }

  if design.choices().is_empty() { return town }

  layout = Layout(town.network.roads, town.blocks)
  wishes = layout.wishes(design.choices())
  blocks = List.filled_by(town.blocks.size, i => granted(layout, i, wishes.get(i), design))
  town.with_blocks(blocks)
}

// One that was a park already keeps its outline.
spec fn is_made_a_park(made: Block, block: Block) -> Bool {
  block.use is :park(:chosen) and (if made.is_park() { identical(block.outline, made.outline) })
}

// Only a park with a good plot under it changes.
spec fn is_given_houses(made: Block, block: Block, layout: Layout) -> Bool {
  if made.is_park()
      and plot_under(made, layout) is some(plot)
      and is_buildable(plot, layout.roads) {
    block.use is :built(_) and identical(block.outline, plot.outline())
  } else {
    identical(block, made)
  }
}

// What becomes of the block with this number, given what's wished for it.
pub fn granted(layout: Layout, number: Int, wish: Wish?, design: Design) -> Block {
  require 0 <= number < layout.blocks.size
  claim match wish {
    none => identical(result, layout.blocks[number])
    some(:park) => is_made_a_park(layout.blocks[number], result)
    some(:houses) => is_given_houses(layout.blocks[number], result, layout)
  }

  claim if is_fit_for_town(layout.blocks[number], layout.roads) {
    is_fit_for_town(result, layout.roads)
  }

  made = layout.blocks[number]
  if wish == :park {
    outline = if made.is_park() { made.outline } else { lawn_over(made, layout) }
    return Block { outline, use: :park(:chosen) }
  }

  if wish == :houses and plot_under(made, layout) is some(plot) {
    // Each block draws on chance afresh, so its lots depend on no other choice.
    var rng = random.stream(design.seed, 8)
    frontage = frontage_at(polygon.centre(plot.outline()), design)
    block = develop(plot, layout.roads, frontage, edit rng)
    if block.use is :built(_) { return block }
  }

  made
}

// The outline that a built block has as a park. Any piece that's pinched off it was never a part of
// the block.
fn lawn_over(built: Block, layout: Layout) -> List<Point> {
  claim any at: Point { is_ground(at, result, layout.roads) }

  face = layout.face_round(built.outline[0]) else panic("a built block has streets round it")
  lawns_of(built.outline, face, layout.roads)
      .sorted_by(it => polygon.area(it).ordered_bits())
      .last_where(it => find_ground(it, layout.roads) is not none)
    else panic("a built block has ground")
}

// The page has tried to build on any park that it didn't set aside. A plot takes up its whole face,
// so one that's pinched into several parks has none.
fn plot_under(block: Block, layout: Layout) -> Plot? {
  if block.use is not :park(:set_aside) { return none }

  face = try layout.face_round(block.outline[0])
  if layout.blocks_in(face).size == 1 { plot_within(face, layout.roads) } else { none }
}
