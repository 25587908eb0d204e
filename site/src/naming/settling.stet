// The rule for which name goes on which thing.
import ./own_names { OwnName }
import ./things { Thing, Townscape }

// The name with this number may take the thing, which is `gap` away. Older names have lower
// numbers.
data Pair { name: Int, thing: Thing, gap: Int }

// The thing that each name is on, by its number. A name that's waiting isn't there.
pub fn homes_of(names: [OwnName], town: Townscape) -> Map<Int, Thing> {
  var pairs = List<Pair>()
  for name, it in names {
    for thing, gap in town.within_reach(it.anchor) { pairs.push(Pair { name, thing, gap }) }
  }

  Map.of(settled(pairs), pair => (pair.name, pair.thing))
}

// Settles the closest pair, then the closest that's left, and so on.
fn settled(pairs: [Pair]) -> List<Pair> {
  claim every pair in result { pairs.has(pair) }

  // No name is on two things, and nothing has two names.
  claim every later in 0..result.size {
    every earlier in 0..later { not result[earlier].vies_with(result[later]) }
  }

  // A pair only loses to one that's closer, or as close and with a name that's no younger.
  claim every pair in pairs {
    any won in result {
      won.vies_with(pair) and (won.gap, won.name) <= (pair.gap, pair.name)
    }
  }

  var winners = List<Pair>()
  for pair in pairs.sorted_by(it => (it.gap, it.name)) {
    if not winners.any(won => won.vies_with(pair)) { winners.push(pair) }
  }

  winners
}

fn Pair.vies_with(self, other: Pair) -> Bool { @name == other.name or @thing == other.thing }
