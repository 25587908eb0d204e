import ../helpers { street }
import ../kerb_audit { kerb_faults }
import ../rules/network { Network }
import ../rules/town { Town }

test "a common follows the kerb round any bend that juts into it, however near the far side" {
  (half_base, gap) = (10 * each(2..=8), 2 * each(5..=15))
  bend = [(200 + half_base, 200), (200, 100 + gap), (200 - half_base, 200)]
  roads = street("Round", [(100, 100), (300, 100), (300, 200)] + bend + [(100, 200), (100, 100)])
  blocks = Town(Network(roads), sites_of(roads, roads, Design { block_size: 36 }), Map(), 1).blocks
  expect blocks.size == 1 and blocks[0].use is :park(_)
  expect kerb_faults(blocks[0], roads) == []
}
