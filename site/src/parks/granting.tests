import ../drawing/ink
import ../geometry/point { point }
import ../growth/plan { grow }
import ../growth/terrain { Terrain }
import ../rules/road { Road }
import ../rules/sheet { Spot }
import ../samples { Sample, surprise }
import ../tests/audit/audit
import ../tests/audit/kerb_audit { kerb_faults }
import ../tests/helpers/designs { choice, choosing, harbour_town, ringed, tangle }
import ../tests/helpers/fingerprints { print_of }
import ./choices { Choice }
import ./layout { notched, number_at, pinched, terrace, town_among }

// The block at the last choice's place, as the page made it and as it is once they're all made.
fn before_and_after(roads: [Road], design: Design, choices: [Choice]) -> (Block, Block) {
  made = town_among(roads, design: design)
  at = choices[choices.size - 1].at
  number = number_at(made, at.x / 100, at.y / 100) else panic("it's in a block")
  town = as_chosen(made, choosing(design, choices))
  for i, block in made.blocks { expect i == number or town.blocks[i] == block }
  (made.blocks[number], town.blocks[number])
}

test "a built block becomes a park, unless a newer choice wants its houses" {
  (made, park) = before_and_after(terrace, Design {}, [choice(:park, 130, 130)])
  expect made.use is :built(_) and park == Block { ..made, use: :park(:chosen) }

  both = [choice(:park, 130, 130), choice(:houses, 110, 110)]
  expect before_and_after(terrace, Design {}, both).1 == made
}

test "a scrap isn't built on, and is only mine while the newest choice wants a park" {
  (park, houses) = (choice(:park, 228, 130), choice(:houses, 228, 140))
  (made, kept) = before_and_after(terrace, Design {}, [park, houses])
  expect made.use == :park(:too_thin) and kept == made
  expect before_and_after(terrace, Design {}, [houses, park]).1
    == Block { ..made, use: :park(:chosen) }
}

test "pinched ground isn't built on, however large it is" {
  (made, kept) = before_and_after(pinched, Design {}, [choice(:houses, 200, 200)])
  expect made.use == :park(:awkward) and kept == made
}

test "a park of mine follows the kerb round a sharp bend, and lots that replace one keep off it" {
  (built, park) = before_and_after(notched, Design { block_size: 72 }, [choice(:park, 200, 153)])
  expect built.use is :built(_) and park.use == :park(:chosen)
  expect polygon.contains(park.outline, point(200.0, 153.0)) and kerb_faults(park, notched) == []

  (common, lots) = before_and_after(notched, Design { block_size: 36 }, [choice(:houses, 200, 153)])
  expect common == Block { ..park, use: :park(:set_aside) }
  expect lots.use is :built(_)
    and lots.outline == built.outline
    and kerb_faults(lots, notched) == []
}

fn grown(design: Design, choices: [Choice]) -> Town {
  as_chosen(grow(design, Terrain(design)).town, choosing(design, choices))
}

fn lots_at(town: Town, x: Int, y: Int) -> List<Text> {
  block = town.blocks[number_at(town, x, y) else panic("it's in a block")]
  block.lots().map(lot => ink.shape(lot.outline))
}

// People have saved these. If the fingerprint stops matching, somebody's town has changed.
test "a park gets the same lots wherever it's clicked, and whatever else is chosen" {
  set_time_limit(2m)
  choices = each(
    [choice(:houses, 365, 574)].list(),
    [choice(:park, 520, 635), choice(:houses, 350, 390), choice(:houses, 360, 578)].list(),
  )

  expect print_of(lots_at(grown(harbour_town, choices), 365, 574)) == "7:caca2de6"
}

// Asks for houses on up to 20 parks, and then for either at places all over the blocks, with some
// that are in the same block, on a street or out of town.
pub fn whims(town: Town, seed: Int) -> List<Choice> {
  var rng = random.new(seed)
  parks = rng.sample(town.blocks.filter(it => it.is_park()), 20)
  var choices = parks.filter_map(park => {
    Choice { at: Spot.near(try find_ground(park.outline, town.network.roads)), wish: :houses }
  })

  for block in rng.sample(town.blocks, 15) {
    for _ in 0..2 {
      at = polygon.centre(block.outline) + point(rng.normal(), rng.normal()) * 12.0
      choices.push(Choice {
        at: Spot.near(at),
        wish: if rng.chance(0.7) { :park } else { :houses },
      })
    }
  }

  choices
}

// A plain model of what choices do, which gives the blocks where the town differs from it.
fn departures(made: Town, choices: [Choice], town: Town) -> List<Int> {
  unpaved =
    choices.filter(it => made.network.roads.all(road => road.beyond_kerb(it.at.point()) > 0.0))
  List.filled_by(made.blocks.size, i => i).filter(i => {
    (before, after) = (made.blocks[i], town.blocks[i])
    wish = unpaved.last_where(it => polygon.contains(before.outline, it.at.point()))?.wish
    has_room = polygon.area(before.outline) >= 400.0 and polygon.breadth(before.outline) >= 12.0
    if wish == :park { return after != Block { ..before, use: :park(:chosen) } }
    if wish == :houses and before.use == :park(:set_aside) and has_room {
      return after.use is not :built(_)
    }

    after != before
  })
}

test "with choices all over it, a town is as the plain model says, and has no faults" {
  set_time_limit(4m)
  seed = each(0..8)
  design = if seed == 0 {
    ringed(seed)
  } else if seed < 4 {
    surprise(u32(seed))
  } else {
    tangle(seed)
  }

  made = grown(design, [])
  choices = whims(made, seed)
  town = grown(design, choices)
  expect town.network == made.network and town.blocks.size == made.blocks.size
  expect departures(made, choices, town) == [] and town.blocks != made.blocks
  expect audit.faults(choosing(design, choices)) == []
}

test "a street that's all under other paving leaves the index with the last lot that fronts it" {
  set_time_limit(2m)
  made = grown(surprise(23), [])
  fronting = made.blocks.filter(block => {
    block.lots().any(lot => made.network.roads[lot.road].street.name == "Peach Lane")
  })

  choices = fronting.map(it => Choice { at: Spot.near(polygon.centre(it.outline)), wish: :park })
  expect made.index.any(it => it.name == "Peach Lane")
  expect grown(surprise(23), choices).index == made.index.filter(it => it.name != "Peach Lane")
}
