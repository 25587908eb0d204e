// What a click of the Park tool does to the person's choices, or why it can't be carried out.
import ../design { Design }
import ../rules/block { Reason, reason_for_no_lots }
import ../rules/sheet { Spot }
import ./choices { Choice, Choices, Wish, most_choices }
import ./granting { granted }
import ./layout { Layout }

pub type Refusal = paved | no_block | unfit(Reason) | too_many

// Asks for the block at this place to be a park if it's built on, or else to be built on. It goes
// by the design's choices and not by the plan, which may not show the last click yet.
pub fn toggling(design: Design, layout: Layout, at: Spot) -> Choices {
  if layout.is_paved(at) { fail Refusal.paved }

  number = layout.block_at(at) else fail Refusal.no_block
  present = granted(layout, number, layout.wishes(design.choices()).get(number), design)
  wish: Wish = if present.is_park() { :houses } else { :park }
  if wish == :houses and granted(layout, number, wish, design).is_park() {
    fail Refusal.unfit(reason_for_no_lots(present.outline))
  }

  others = design.choices().filter(it => layout.block_at(it.at) != number)
  if others.size == most_choices { fail Refusal.too_many }
  Choices { choices: others + [Choice { at, wish }] }
}
