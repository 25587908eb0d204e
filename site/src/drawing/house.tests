import ../geometry/point { point }
import ../tests/helpers/shapes { points }

// The house on a lot whose first side is its front.
fn house(corners: [(Int, Int)], seed: Int, is_detached: Bool = false) -> List<Point> {
  var rng = random.new(seed)
  house_on(Lot { outline: points(corners), front: 0, road: 0 }, is_detached, edit rng)
}

test "a house on a wide lot is 20 m wide, in the middle, if it would be too large" (seed: u16) {
  built = house([(0, 0), (200, 0), (200, 40), (0, 40)], seed, is_detached: each(false, true))
  expect built.size == 4 and 160.0 <= polygon.area(built) <= 260.0
  expect built.all(at => (at.x - 100.0).abs().is_near(10.0, 0.001))
}

test "one that's small enough has the lot's whole width" (seed: u16) {
  expect house([(0, 0), (38, 0), (38, 40), (0, 40)], seed).all(at => at.x == 0.0 or at.x == 38.0)
}

// The lot goes round the end of something that reaches 10 m back from the street.
test "a house has a second wing only if it's well joined to the first" (seed: u16) {
  built = house([(0, 0), (10, 0), (15, 10), (20, 0), (30, 0), (30, 40), (0, 40)], seed)
  if built.any(at => at.x > 15.0) { expect polygon.contains(built, point(15.0, 11.5)) }
  expect polygon.contains(built, point(5.0, 1.0))
}
