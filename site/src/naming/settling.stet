// The rule for which name goes on which thing.
import ./own_names { OwnName }
import ./things { Thing, Townscape }

// The name with this number may take the thing, which is `gap` away. Older names have lower
// numbers.
data Pair { name: Int, thing: Thing, gap: Int }

// The thing that each name is on, by its number. A name that's waiting isn't there.
pub fn homes_of(names: [OwnName], town: Townscape) -> Map<Int, Thing> {
  // Nothing has two names, and each is on something that it may take.
  claim every one, thing in result {
    every other, its in result { one == other or thing != its }
  }

  claim every name, _ in result { 0 <= name < names.size }

  claim every name, thing in result {
    if town.within_reach(names[name].anchor) returns gaps { gaps.has(thing) }
  }

  // If a name may take a thing, then it, or that thing, is in a pair that comes no later.
  claim every name, it in names {
    every thing, gap in town.within_reach(it.anchor) {
      any winner, won in result {
        (winner == name or won == thing)
          and town.within_reach(names[winner].anchor).get(won) is some(less)
          and (less, winner) <= (gap, name)
      }
    }
  }

  var homes = Map<Int, Thing>()
  winners = settled(pairs_of(names, town))
  for done, pair in winners {
    invariant every it in winners[..done] { homes.get(it.name) == it.thing }
    invariant every name, thing in homes {
      any it in winners[..done] { it.name == name and it.thing == thing }
    }

    homes[pair.name] = pair.thing
  }

  homes
}

fn pairs_of(names: [OwnName], town: Townscape) -> List<Pair> {
  claim every pair in result {
    0 <= pair.name < names.size
      and town.within_reach(names[pair.name].anchor).get(pair.thing) == pair.gap
  }

  claim every name, it in names {
    every thing, gap in town.within_reach(it.anchor) { result.has(Pair { name, thing, gap }) }
  }

  var pairs = List<Pair>()
  for name, it in names {
    for thing, gap in town.within_reach(it.anchor) { pairs.push(Pair { name, thing, gap }) }
  }

  pairs
}

// Settles the closest pair, then the closest that's left, and so on.
fn settled(pairs: [Pair]) -> List<Pair> {
  claim every pair in result { pairs.has(pair) }

  // No name is on two things, and nothing has two names.
  claim every later in 0..result.size {
    every earlier in 0..later { not result[earlier].vies_with(result[later]) }
  }

  // A pair only loses to one that's closer, or as close and with a name that's no younger.
  claim every pair in pairs {
    any won in result {
      won.vies_with(pair) and (won.gap, won.name) <= (pair.gap, pair.name)
    }
  }

  var winners = List<Pair>()
  ordered = pairs.sorted_by(it => (it.gap, it.name))
  for done, pair in ordered {
    invariant every won in winners { ordered[..done].has(won) }
    invariant every it in ordered[..done] {
      any won in winners {
        won.vies_with(it) and (won.gap, won.name) <= (it.gap, it.name)
      }
    }

    if not winners.any(won => won.vies_with(pair)) { winners.push(pair) }
  }

  winners
}

fn Pair.vies_with(self, other: Pair) -> Bool { @name == other.name or @thing == other.thing }
