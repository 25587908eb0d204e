import ../tests/helpers/shapes { points }

fn areas(corners: [(Int, Int)]) -> List<Int> {
  clockwise_pieces(points(corners)).map(it => polygon.area(it).round().to_int_clamped()).sorted()
}

expect areas([]) == [] and areas([(0, 0), (9, 0)]) == []
expect areas([(0, 0), (10, 0), (10, 10), (0, 10)]) == [100]
expect areas([(0, 0), (0, 10), (10, 10), (10, 0)]) == []

test "of a figure of eight, only the clockwise half is kept" {
  expect areas([(0, 0), (30, 30), (30, -30), (0, 30)]) == [150]
}

test "a waist whose sides have passed each other leaves a piece at each end" {
  expect areas([(0, 0), (30, 30), (60, 0), (60, 20), (30, -10), (0, 20)]) == [100, 100]
}

test "a clockwise loop doesn't count if it's inside one that goes the other way" {
  outer = [(0, 0), (0, 50), (50, 50), (50, 0), (0, 0)]
  expect areas(outer + [(10, 10), (20, 10), (20, 20), (10, 20), (10, 10)]) == []
}
