// A whole town. However it was grown, it keeps every rule, since only this file can make one.
import random
import ../geometry/point { Point }
import ./block { Block, develop, is_buildable, reason_for_no_lots }
import ./ground { find_ground, is_ground }
import ./index { Entry, has_true_squares }
import ./network { Network }
import ./plot { Plot }
import ./road { Road }
import ./sight { is_fronted, is_in_open, index_in_sight, is_in_sight }

pub type Town {
  pub readonly network: Network,
  pub readonly blocks: List<Block>,
  pub readonly index: List<Entry>,
  index_points: Map<Text, Point>,
}
  claim every block in @blocks { block.keeps_rules(@network.roads) }
  claim every block in @blocks {
    if block.use is :park(_) {
      any at: Point { is_ground(at, block.outline, @network.roads) }
    }
  }
  claim every road in @network.roads {
    @index.count(entry => entry.name == road.street.name)
      == if is_in_sight(road.street.name, @network.roads, @blocks) { 1 } else { 0 }
  }
  claim has_true_squares(@index, @network.roads)
  claim every i in 1..@index.size { @index[i - 1].name <= @index[i].name }
  // Nobody is sent to look for a street that has nothing to show.
  claim every entry in @index {
    any number, road in @network.roads {
      road.street.name == entry.name
        and (is_fronted(number, @blocks)
          or (any share: F64 { is_in_open(road, share, @network.roads) }))
    }
  }

// What's proposed for a block: lots of about some width, a park by choice, or a park because its
// kerbs are too tangled to make a plot.
pub type Site =
  | building(plot: Plot, frontage: F64)
  | garden(outline: List<Point>)
  | waste(outline: List<Point>)

pub fn Site.outline(self) -> List<Point> {
  match self {
    :building(plot, _) => plot.outline()
    :garden(outline) | :waste(outline) => outline
  }
}

spec fn Site.is_due_lots(self, roads: [Road]) -> Bool {
  self is :building(plot, _) and is_buildable(plot, roads)
}

// Whether this is the block that the site should become.
spec fn Site.becomes(self, block: Block, roads: [Road]) -> Bool {
  identical(block.outline, @outline())
    and (block.use is :built(_)) == @is_due_lots(roads)
    and (block.use is :park(:set_aside)) == (self is :garden(_))
    and block.use is not :park(:chosen)
}

// Each street is listed in the index by its road that's nearest to its point in `index_points`. A
// site that's all paving is part of a junction, and gets no block.
pub fn Town.new(
  take network: Network,
  sites: [Site],
  take index_points: Map<Text, Point>,
  seed: u32,
) -> Town {
  claim result.network.roads == network.roads and result.blocks.size <= sites.size
  claim result.blocks.size
    >= sites.count(site => find_ground(site.outline(), network.roads) is not none)

  // Only a site that's all paving goes without its block, and there are no others.
  claim every site in sites {
    if site.is_due_lots(network.roads) or find_ground(site.outline(), network.roads) is not none {
      any block in result.blocks { site.becomes(block, network.roads) }
    }
  }

  claim every block in result.blocks {
    any site in sites { site.becomes(block, network.roads) }
  }

  // So a town of parks alone won't do, if any site is due lots.
  claim result.blocks.count(block => block.use is :built(_))
    == sites.count(site => site.is_due_lots(network.roads))

  var rng = random.stream(seed, 3)
  var blocks = List<Block>()
  for site in sites {
    block = match site {
      :building(plot, frontage) => develop(plot, network.roads, frontage, edit rng)
      :garden(outline) => Block { outline, use: :park(:set_aside) }
      :waste(outline) => Block { outline, use: :park(reason_for_no_lots(outline)) }
    }

    if block.use is :built(_) or find_ground(block.outline, network.roads) is not none {
      blocks.push(block)
    }
  }

  index = index_in_sight(network.roads, blocks, index_points)
  Town { network, blocks, index, index_points }
}

pub spec fn is_fit_for_town(block: Block, roads: [Road]) -> Bool {
  block.keeps_rules(roads)
    and (if block.is_park() {
      any at: Point { is_ground(at, block.outline, roads) }
    })
}

// The same streets with other blocks. Which streets can be seen depends on the lots that front
// them.
pub fn Town.with_blocks(self, take blocks: List<Block>) -> Town {
  proved require every block in blocks { is_fit_for_town(block, @network.roads) }
  claim identical(result.network, @network) and identical(result.blocks, blocks)

  index = index_in_sight(@network.roads, blocks, @index_points)
  Town { network: @network, blocks, index, index_points: @index_points }
}
