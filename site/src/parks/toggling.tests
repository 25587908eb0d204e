import ../rules/road { Road }
import ../tests/helpers/designs { choice, choosing }
import ./layout { notched, pinched, terrace, town_among }

fn clicked(choices: [Choice], x: Int, y: Int, roads: [Road] = terrace) -> List<Choice> {
  design = choosing(Design { block_size: 72 }, choices)
  town = town_among(roads, design: design)
  layout = Layout(town.network.roads, town.blocks)
  toggling(design, layout, Spot { x: 100 * x, y: 100 * y }).choices
}

test "a click asks for what the block isn't, and replaces the choices in that block alone" {
  expect clicked([], 130, 130) == [choice(:park, 130, 130)]

  (next_door, on_street) = (choice(:park, 190, 130), choice(:park, 157, 130))
  earlier = [choice(:houses, 110, 110), next_door, choice(:park, 150, 160), on_street]
  expect clicked(earlier, 130, 130) == [next_door, on_street, choice(:houses, 130, 130)]
  expect clicked(earlier.reversed(), 130, 130) == [on_street, next_door, choice(:park, 130, 130)]
}

test "a park of mine can be clicked where it reaches beyond the lots that it replaced" {
  expect clicked([choice(:park, 130, 130)], 200, 153, roads: notched) == [choice(:houses, 200, 153)]
}

test "a street, the countryside and a park that has no room for lots are refused" {
  expect clicked([], 160, 130) fails Refusal.paved
  expect clicked([], 600, 600) fails Refusal.no_block
  expect clicked([], 200, 200, roads: pinched) fails Refusal.unfit(:awkward)
  for earlier in [choice(:park, 228, 140), choice(:houses, 228, 140), choice(:park, 130, 130)] {
    expect clicked([earlier], 228, 130) fails Refusal.unfit(:too_thin)
  }
}

test "a fifty-first choice is refused, but one of fifty can be replaced" {
  waiting = List.filled_by(49, i => choice(:park, i, 0))
  full = clicked(waiting, 130, 130)
  expect full == waiting + [choice(:park, 130, 130)]
  expect clicked(full, 190, 130) fails Refusal.too_many
  expect clicked(full, 140, 140) == waiting + [choice(:houses, 140, 140)]
}
