import ./tests/helpers/designs { choice, choosing, named, own, roundabout_town }

// The outcomes for which this design differs from the plain one.
fn changes(design: Design) -> List<Outcome> {
  Outcome.all.filter(it => design.bearing_on(it) != roundabout_town.bearing_on(it))
}

test "a title bears on nothing, a name on the plan, a choice on the blocks too, and a seed on all" {
  expect changes(Design { ..roundabout_town, name: "Upton" }) == []
  expect changes(named(roundabout_town, [own("Inn", 632, 450, :lot)])) == [:plan]
  expect changes(choosing(roundabout_town, [choice(:park, 632, 450)])) == [:blocks, :plan]
  expect changes(Design { ..roundabout_town, seed: 2 }) == [:streets, :blocks, :plan]
}
