// What a click of the Park tool does to the person's choices, or why it can't be carried out.
import ../design { Design }
import ../rules/block { Block, Reason, reason_for_no_lots }
import ../rules/sheet { Spot }
import ./choices { Choice, Choices, Wish, most_choices }
import ./granting { granted }
import ./layout { Layout }

pub type Refusal = paved | no_block | unfit(Reason) | too_many

// Asks for the block at this place to be a park if it's built on, or else to be built on. It goes
// by the design's choices and not by the plan, which may not show the last click yet.
pub fn toggling(design: Design, layout: Layout, at: Spot) -> Choices {
  // The new choice is the newest, and replaces just those that were in its block.
  claim if succeeds {
    result.choices.last() is some(newest)
      and newest.at == at
      and result.choices
        == design.choices().filter(it => layout.block_at(it.at) != layout.block_at(at)) + [newest]
  }

  // It asks for what the block isn't, and only for houses that can be built.
  claim if succeeds {
    layout.block_at(at) is some(number)
      and result.choices.last() is some(newest)
      and if block_now(design, layout, number).is_park() {
        newest.wish == :houses and not granted(layout, number, :houses, design).is_park()
      } else {
        newest.wish == :park
      }
  }

  // It's only refused off a block, on a park that can't be built on, or for a fifty-first choice.
  claim if fails and layout.block_at(at) is some(number) {
    design.choices().count(it => layout.block_at(it.at) != number) == 50
      or granted(layout, number, :houses, design).is_park()
  }

  if layout.is_paved(at) { fail Refusal.paved }

  number = layout.block_at(at) else fail Refusal.no_block
  present = block_now(design, layout, number)
  wish: Wish = if present.is_park() { :houses } else { :park }
  if wish == :houses and granted(layout, number, wish, design).is_park() {
    fail Refusal.unfit(reason_for_no_lots(present.outline))
  }

  others = design.choices().filter(it => layout.block_at(it.at) != number)
  if others.size == most_choices { fail Refusal.too_many }
  Choices { choices: others + [Choice { at, wish }] }
}

fn block_now(design: Design, layout: Layout, number: Int) -> Block {
  granted(layout, number, layout.wishes(design.choices()).get(number), design)
}
