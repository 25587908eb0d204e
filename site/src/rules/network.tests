import ../tests/helpers/shapes { street }

expect Network([]).roads.is_empty()

test "a network keeps what's joined, however late it's listed, and drops what isn't" {
  high = street("High", [(0, 0), (50, 0)])
  far = street("Far", [(90, 90), (90, 50)])
  stray = street("Stray", [(200, 200), (250, 200)])
  link = street("Link", [(90, 50), (50, 0)])
  expect Network(high + far + stray + link).roads == high + link + far
}

test "a road that passes over another without a junction isn't joined to it" {
  high = street("High", [(0, 20), (50, 20)])
  expect Network(high + street("Over", [(20, 0), (20, 50)])).roads == high
}
