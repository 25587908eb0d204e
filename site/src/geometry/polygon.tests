import ../tests/helpers/shapes { points }

const oblong = [point(0.0, 0.0), point(40.0, 0.0), point(40.0, 30.0), point(0.0, 30.0)]

expect area(oblong) == 1200.0 and area(oblong.reversed()) == -1200.0
expect breadth(oblong) == 24.0 and breadth([]) == 0.0
expect centre(oblong) == point(20.0, 15.0)
expect contains(oblong, point(39.0, 29.0))
expect not contains(oblong, point(41.0, 15.0)) and not contains(oblong, point(-1.0, 15.0))
expect is_simple(oblong)
expect not is_simple([oblong[0], oblong[2], oblong[1], oblong[3]])
expect not is_simple([oblong[0], oblong[1], oblong[3], oblong[2]])
expect area(clip(oblong, point(10.0, 0.0), point(1.0, 0.0))) == 900.0
expect clip(oblong, point(50.0, 0.0), point(1.0, 0.0)).is_empty()

test "a line cuts a U into its two arms, or leaves its base in one piece" {
  u = points([(0, 0), (10, 0), (10, 20), (20, 20), (20, 0), (40, 0), (40, 30), (0, 30)])
  (north, south) = (point(0.0, -1.0), point(0.0, 1.0))
  expect pieces(u, point(0.0, 10.0), north).map(it => area(it)).sorted_by(it => it.ordered_bits())
    == [100.0, 200.0]
  expect pieces(u, point(0.0, 20.0), north).map(it => area(it)).sorted_by(it => it.ordered_bits())
    == [200.0, 400.0]
  expect pieces(u, point(0.0, 10.0), south).map(it => area(it)) == [700.0]
  expect pieces(u, point(0.0, -1.0), south) == [u]
  expect pieces(u, point(0.0, -1.0), north).is_empty()
}
