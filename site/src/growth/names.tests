import ../tests/helpers/shapes { points }

test "names never repeat, even when the words run out" (seed: u32) {
  var namer = Namer(seed), names = Set<Text>()
  line = points([(0, 0), (200, 0)])
  for _ in 0..150 {
    for kind in Kind.all { names.add(namer.name(Trace { kind, points: line }).name) }
  }

  expect names.size == 150 * Kind.all.size
}

test "a name suits its street" {
  var namer = Namer(1)
  loop_line = points([(0, 0), (90, 0), (90, 90), (0, 0)])
  expect namer.name(Trace { kind: :roundabout, points: loop_line }).name.ends_with(" Circus")
  bend = namer.name(Trace { kind: :side_street, points: loop_line[..3] }).name
  expect bend.ends_with(" Crescent") or bend.ends_with(" Bow")
}

test "a word that's in a stock twice still gives two names" {
  var namer = Namer { ..Namer(1), watery: Stock { words: ["Eel", "Eel", "Eel"] } }
  bridge = Trace { kind: :bridge, points: points([(0, 0), (50, 0)]) }
  expect namer.name(bridge).name == "Eel Bridge"
  expect namer.name(bridge).name == "Great Eel Bridge"
  expect namer.name(bridge).name == "Great Great Eel Bridge"
}
