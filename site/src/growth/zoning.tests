import ../rules/network { Network }
import ../rules/town { Town }
import ../tests/audit/kerb_audit { kerb_faults }
import ../tests/helpers/shapes { street }

test "a common follows the kerb round any bend that juts into it, however near the far side" {
  (half_base, gap) = (10 * each(2..=8), 2 * each(5..=15))
  bend = [(200 + half_base, 200), (200, 100 + gap), (200 - half_base, 200)]
  roads = street("Round", [(100, 100), (300, 100), (300, 200)] + bend + [(100, 200), (100, 100)])
  blocks = Town(Network(roads), sites_of(roads, roads, Design { block_size: 36 }), Map(), 1).blocks
  expect blocks.size == 1 and blocks[0].is_park()
  expect kerb_faults(blocks[0], roads) == []
}

test "a common that a village is built in is given up, but for a piece that's pinched off" {
  neck: List<(Int, Int)> = [(470, 130), (470, 104), (400, 104)]
  draft = street(
    "Round",
    [(100, 100), (500, 100), (500, 130)] + neck + [(400, 400), (100, 400), (100, 100)],
  )
  village =
    street("Rim", [(200, 200), (260, 200), (260, 260), (200, 260), (200, 200)], kind: :boulevard)
  roads = draft + street("Link", [(100, 100), (200, 200)], kind: :country_road) + village
  areas = sites_of(roads, draft, Design {}).map(it => polygon.area(it.outline()).round())
  expect areas == [22.0 * 22.0, 49.0 * 49.0]
}
