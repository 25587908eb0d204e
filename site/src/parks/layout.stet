// Which block a place is in, and so which of the person's choices counts in each block.
import ../geometry/point { Point }
import ../geometry/polygon
import ../growth/faces { Face, faces_of, outline_of }
import ../rules/block { Block }
import ../rules/road { Road }
import ../rules/sheet { Spot }
import ./choices { Choice, Wish }

// A town's blocks as the page made them. No choice bears on this, so none can move another's block.
pub data Layout { roads: [Road], blocks: [Block], faces: List<Face> }

pub fn Layout.new(roads: [Road], blocks: [Block]) -> Layout {
  Layout { roads, blocks, faces: faces_of(roads) }
}

pub fn Layout.is_paved(self, at: Spot) -> Bool {
  @roads.any(road => road.beyond_kerb(at.point()) <= 0.0)
}

// The number of the block. Its ground goes right up to the kerbs, even where its outline stands
// back from a bend, as it may when it's built on and not when it's a park.
pub fn Layout.block_at(self, at: Spot) -> Int? {
  claim if result is some(i) { 0 <= i < @blocks.size and not @is_paved(at) }
  claim if not @is_paved(at) and @blocks.any(it => polygon.contains(it.outline, at.point())) {
    result is some(i) and polygon.contains(@blocks[i].outline, at.point())
  }

  if @is_paved(at) { return none }
  if @blocks.find_where(it => polygon.contains(it.outline, at.point())) is some(i) { return i }

  @blocks_in(try @face_round(at.point()))
    .min_by(i => polygon.distance_to(@blocks[i].outline, at.point()).ordered_bits())
}

pub fn Layout.face_round(self, at: Point) -> Face? {
  @faces.first_where(face => polygon.contains(outline_of(face, @roads), at))
}

// There are several if the face's roads pinch its ground into pieces.
pub fn Layout.blocks_in(self, face: Face) -> List<Int> {
  claim every i in result { 0 <= i < @blocks.size }

  outline = outline_of(face, @roads)
  List.filled_by(@blocks.size, i => i).filter(i => polygon.contains(outline, @blocks[i].outline[0]))
}

// Whether the newest of the choices in this block has this wish.
pub spec fn Layout.is_wished(self, block: Int, wish: Wish, choices: [Choice]) -> Bool {
  any i, choice in choices {
    @block_at(choice.at) == block
      and choice.wish == wish
      and (every later in i + 1..choices.size { @block_at(choices[later].at) != block })
  }
}

// What's wished for each block that holds a choice.
pub fn Layout.wishes(self, choices: [Choice]) -> Map<Int, Wish> {
  claim every block, wish in result { @is_wished(block, wish, choices) }
  claim every choice in choices {
    if @block_at(choice.at) is some(block) { result.has(block) }
  }

  var wishes = Map<Int, Wish>()
  for choice in choices {
    if @block_at(choice.at) is some(block) { wishes[block] = choice.wish }
  }

  wishes
}
