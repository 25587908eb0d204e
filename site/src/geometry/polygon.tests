const oblong = [point(0.0, 0.0), point(40.0, 0.0), point(40.0, 30.0), point(0.0, 30.0)]

expect area(oblong) == 1200.0 and area(oblong.reversed()) == -1200.0
expect breadth(oblong) == 24.0 and breadth([]) == 0.0
expect centre(oblong) == point(20.0, 15.0)
expect contains(oblong, point(39.0, 29.0))
expect not contains(oblong, point(41.0, 15.0)) and not contains(oblong, point(-1.0, 15.0))
expect is_simple(oblong)
expect not is_simple([oblong[0], oblong[2], oblong[1], oblong[3]])
expect not is_simple([oblong[0], oblong[1], oblong[3], oblong[2]])
expect area(clip(oblong, point(10.0, 0.0), point(1.0, 0.0))) == 900.0
expect clip(oblong, point(50.0, 0.0), point(1.0, 0.0)).is_empty()
