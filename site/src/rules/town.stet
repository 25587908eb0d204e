// A whole town. However it was grown, it keeps every rule, since there's no other way to make one.
import random
import ../geometry/point { Point }
import ./block { Block, Reason, develop }
import ./ground { find_ground, is_ground }
import ./index { Entry, index_of, is_index_of }
import ./network { Network }
import ./plot { Plot }

pub type Town {
  pub readonly network: Network,
  pub readonly blocks: List<Block>,
  pub readonly index: List<Entry>,
}
  claim every block in @blocks { block.keeps_rules(@network.roads) }
  claim every block in @blocks {
    if block.use is :park(_) {
      any at: Point { is_ground(at, block.outline, @network.roads) }
    }
  }
  claim is_index_of(@index, @network.roads)

// What's proposed for a block: lots of about some width, or a park.
pub type Site = building(plot: Plot, frontage: F64) | green(outline: List<Point>, reason: Reason)

fn Site.outline(self) -> List<Point> {
  match self {
    :building(plot, _) => plot.outline()
    :green(outline, _) => outline
  }
}

// `labels` says where each street's name is printed. A site that's all paving is part of a
// junction, and gets no block.
pub fn Town.new(take network: Network, sites: [Site], labels: Map<Text, Point>, seed: u32) -> Town {
  claim result.network.roads == network.roads and result.blocks.size <= sites.size
  claim result.blocks.size
    >= sites.count(site => find_ground(site.outline(), network.roads) is not none)

  var rng = random.stream(seed, 3)
  var blocks = List<Block>()
  for site in sites {
    block = match site {
      :building(plot, frontage) => develop(plot, network.roads, frontage, edit rng)
      :green(outline, reason) => Block { outline, use: :park(reason) }
    }

    if block.use is :built(_) or find_ground(block.outline, network.roads) is not none {
      blocks.push(block)
    }
  }

  index = index_of(network.roads, labels)
  Town { network, blocks, index }
}
