// Makes each block what the person chose, once the page has made the whole town.
import random
import ../design { Design }
import ../geometry/point { Point }
import ../geometry/polygon
import ../growth/kerbs { plot_within }
import ../growth/zoning { frontage_at, lawns_of }
import ../rules/block { Block, develop }
import ../rules/ground { find_ground }
import ../rules/plot { Plot }
import ../rules/town { Town }
import ./choices { Wish }
import ./layout { Layout }

// `labels` says where each street's name is printed.
pub fn as_chosen(town: Town, design: Design, labels: Map<Text, Point>) -> Town {
  if design.choices().is_empty() { return town }

  layout = Layout(town.network.roads, town.blocks)
  wishes = layout.wishes(design.choices())
  blocks = List.filled_by(town.blocks.size, i => granted(layout, i, wishes.get(i), design))
  town.with_blocks(blocks, labels)
}

// What becomes of the block with this number, given what's wished for it.
pub fn granted(layout: Layout, number: Int, wish: Wish?, design: Design) -> Block {
  made = layout.blocks[number]
  if wish == :park {
    outline = if made.use is :park(_) { made.outline } else { lawn_over(made, layout) }
    return Block { outline, use: :park(:chosen) }
  }

  if wish == :houses and plot_under(made, layout) is some(plot) {
    // Each block draws on chance afresh, so its lots depend on no other choice.
    var rng = random.stream(design.seed, 8)
    frontage = frontage_at(polygon.centre(plot.outline()), design)
    block = develop(plot, layout.roads, frontage, edit rng)
    if block.use is :built(_) { return block }
  }

  made
}

// The outline that a built block has as a park. Any piece that's pinched off it was never a part of
// the block.
fn lawn_over(built: Block, layout: Layout) -> List<Point> {
  face = layout.face_round(built.outline[0]) else panic("a built block has streets round it")
  lawns_of(built.outline, face, layout.roads)
      .sorted_by(it => polygon.area(it).ordered_bits())
      .last_where(it => find_ground(it, layout.roads) is not none)
    else panic("a built block has ground")
}

// The page has tried to build on any park that it didn't set aside. A plot takes up its whole face,
// so one that's pinched into several parks has none.
fn plot_under(block: Block, layout: Layout) -> Plot? {
  if block.use is not :park(:set_aside) { return none }

  face = try layout.face_round(block.outline[0])
  if layout.blocks_in(face).size == 1 { plot_within(face, layout.roads) } else { none }
}
