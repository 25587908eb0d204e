import ../tests/helpers/shapes { street }
import ./faces { faces_of }

// The area within the kerbs of each face, smallest first, or zero where there's none.
fn areas(roads: [Road]) -> List<Int> {
  plots = faces_of(roads).map(face => plot_within(face, roads))
  plots
    .map(it => (it.map(plot => polygon.area(plot.outline())) else 0.0).round().to_int_clamped())
    .sorted()
}

test "each kerb is its own road's half width from the middle" {
  rim = street("Rim", [(0, 0), (40, 0), (100, 0), (100, 50), (40, 50), (0, 50), (0, 0)])
  avenue = street("Wide", [(40, 0), (40, 50)], kind: :avenue)
  expect areas(rim + avenue) == [1239, 2079]  // 29.5 by 42, and 49.5 by 42.
}

test "a short road at a corner is swallowed" {
  expect areas(street("Rim", [(0, 0), (49, 0), (50, 1), (50, 50), (0, 50), (0, 0)])) == [42 * 42]
}

test "a kerb steps back where a street widens" {
  narrow = street("Narrow", [(100, 0), (100, 50), (0, 50), (0, 0), (50, 0)])
  wide = street("Wide", [(50, 0), (100, 0)], kind: :avenue)
  expect areas(narrow + wide) == [92 * 42 - 115]  // The step takes 46 by 2.5.
}

test "roads that are too close leave no ground" {
  expect areas(street("Rim", [(0, 0), (90, 0), (90, 7), (0, 7), (0, 0)])) == [0]
  expect areas(street("Rim", [(0, 0), (6, 0), (0, 6), (0, 0)])) == [0]
}

test "the water between two bridges isn't a face" {
  west = street("West", [(0, 0), (50, 0), (50, 50), (0, 50), (0, 0)], kind: :quay)
  east = street("East", [(90, 0), (140, 0), (140, 50), (90, 50), (90, 0)], kind: :quay)
  bridges = street("Up", [(50, 0), (90, 0)], kind: :bridge)
    + street("Down", [(50, 50), (90, 50)], kind: :bridge)
  expect areas(west + east + bridges) == [39 * 39, 39 * 39]
}

// The area of each piece of ground within side streets through these places, which go clockwise.
fn ground_areas(stops: [(Int, Int)]) -> List<Int> {
  roads = street("Rim", stops + [stops[0]])
  pieces = faces_of(roads).flat_map(face => ground_within(face, roads))
  pieces.map(it => polygon.area(it).round().to_int_clamped()).sorted()
}

test "the ground is what's within the kerbs, if anything is" {
  expect ground_areas([(0, 0), (20, 0), (49, 0), (50, 1), (50, 50), (0, 50)]) == [42 * 42]
  expect ground_areas([(0, 0), (90, 0), (90, 7), (0, 7)]) == []
  expect ground_areas([(0, 0), (90, 0), (90, 8), (0, 8)]) == []
  expect ground_areas([(0, 0), (6, 0), (0, 6)]) == []
}

test "the ground reaches right up to the outside of a bend" {
  roads = street("Rim", [(0, 0), (100, 0), (100, 50), (50, 50), (50, 100), (0, 100), (0, 0)])
  [ground] = ground_within(faces_of(roads)[0], roads) else panic("expected one piece")

  // A mitre would leave out the 3.43 m² between a quarter circle and its square.
  expect polygon.area(ground).is_near(92.0 * 42.0 + 42.0 * 50.0 + 3.43, 0.2)
}

test "ground that's pinched in two has an outline for each piece" {
  stops = [(0, 0), (100, 0), (100, 30), (70, 30), (70, 4), (50, 4), (50, 30), (0, 30)]
  expect ground_areas(stops) == [22 * 22, 42 * 22]
}
