// Gives every street a name of its own, which suits its kind and its shape.
import random { Rng }
import ../geometry/point { distance }
import ../geometry/polyline
import ../rules/road { Kind, Street }
import ./trace { Trace }
import ./words

pub type Namer {
  rng: Rng,
  grand: Stock,
  watery: Stock,
  homely: Stock,
  pub readonly given: Set<Text> = Set(),
}

// Shuffled words, and how many have been handed out.
data Stock { words: List<Text>, used: Int = 0 }

pub fn Namer.new(seed: u32) -> Namer {
  var rng = random.stream(seed, 1)
  grand = shuffled(words.grand, edit rng)
  watery = shuffled(words.watery, edit rng)
  homely = shuffled(words.homely, edit rng)
  Namer { rng, grand, watery, homely }
}

fn shuffled(take list: List<Text>, edit rng: Rng) -> Stock {
  rng.shuffle(edit list)
  Stock { words: list }
}

// Once every word has been used, they come round again with something in front.
fn Stock.next(edit self) -> Text {
  (round, word) = (@used / @words.size, @words[@used % @words.size])
  @used += 1
  prefixes = ["", "Little ", "Old ", "New ", "Upper ", "Lower "]
  "{"Great ".repeat(round / prefixes.size)}{prefixes[round % prefixes.size]}{word}"
}

// Each number gives a different one.
pub fn homely_word(number: Int) -> Text {
  var stock = Stock { words: words.homely, used: number }
  stock.next()
}

pub fn Namer.name(edit self, trace: Trace) -> Street {
  // The name is a new one, and no earlier name is forgotten.
  claim not (old @given).has(result.name) and @given.has(result.name)
  claim every name in old @given { @given.has(name) }
  claim result.kind == trace.kind

  // No word is in two stocks today, so this only matters if one is added that is.
  var name = @suggestion(trace)
  while @given.has(name) { name = "Great {name}" }
  @given.add(name)
  Street { name, kind: trace.kind }
}

fn Namer.suggestion(edit self, trace: Trace) -> Text {
  claim identical(@given, old @given)

  first_word = match trace.kind {
    :avenue | :boulevard | :roundabout => @grand.next()
    :quay | :bridge => @watery.next()
    :side_street | :country_road => @homely.next()
  }

  endings = endings_for(trace.kind, shape_of(trace)).split(' ').list()
  "{first_word} {endings[@rng.below(endings.size)]}"
}

type Shape = short | straight | curved | closed

fn shape_of(trace: Trace) -> Shape {
  [first, .., last] = trace.points else return :short
  length = polyline.length(trace.points)
  if first == last { return :closed }
  if length < 130.0 { return :short }
  if distance(first, last) < 0.88 * length { :curved } else { :straight }
}

table endings_for(kind: Kind, shape: Shape) -> Str {
  :roundabout   | _         => "Circus"
  :bridge       | _         => "Bridge"
  :country_road | _         => "Road"
  :quay         | _         => "Quay Strand Wharf Embankment"
  :boulevard    | _         => "Boulevard Rampart Parade"
  _             | :closed   => "Ring Circle"
  :avenue       | _         => "Avenue Avenue Way"
  :side_street  | :short    => "Row Lane Mews Walk Alley Close"
  :side_street  | :curved   => "Crescent Crescent Bow"
  :side_street  | :straight => "Street Street Street Lane Terrace"
}

pub fn town_name(seed: u32) -> Text {
  var rng = random.stream(seed, 2)
  start = words.town_starts[rng.below(words.town_starts.size)]
  "{start}{words.town_ends[rng.below(words.town_ends.size)]}"
}
