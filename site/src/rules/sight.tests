import ../tests/helpers/shapes { points, street }
import ./lot { Lot }

// Two avenues, 13 m wide, whose middle lines are this far apart, and a street from one to the
// other.
fn ladder(gap: Int) -> List<Road> {
  street("Rung", [(100, 100), (100, 100 + gap)])
    + street("North", [(0, 100), (100, 100), (200, 100)], kind: :avenue)
    + street("South", [(0, 100 + gap), (100, 100 + gap), (200, 100 + gap)], kind: :avenue)
}

expect names_in_sight(ladder(13), []) == Set.of(["North", "South"])
expect names_in_sight(ladder(14), []).has("Rung")
expect names_in_sight([], []).is_empty()

test "a street that a lot fronts keeps its name, even under other paving" {
  outline = points([(104, 100), (104, 110), (120, 110)])
  block = Block { outline, use: :built([Lot { outline, front: 0, road: 0 }]) }
  expect names_in_sight(ladder(13), [block]).has("Rung")
}

test "a long street is hidden by one that runs along it, unless just its end comes out" {
  avenue = street("Wide", [(0, 100), (300, 100)], kind: :avenue)
  expect not names_in_sight(avenue + street("Thin", [(9, 100), (200, 106)]), []).has("Thin")
  expect names_in_sight(avenue + street("Thin", [(9, 100), (200, 107)]), []).has("Thin")
}
