// The pinned designs, and a short way to compare a whole index or all of a town's lots.
import codec
import json
import sha256
import ../../design { Design }
import ../../growth/plan { Plan, grow }
import ../../growth/terrain { Terrain }

// Designs as a browser saves them, each with fingerprints of the town that it grows.
// If one stops matching, somebody's town has changed. Mend the code, and leave that file as it is.
const golden: Str = embed "../../golden/towns.txt"

pub data SavedTown { json: Text, prints: Text }

pub fn saved_town(number: Int) -> SavedTown {
  lines = golden.lines()
  SavedTown { json: lines[3 * number], prints: lines[3 * number + 1] }
}

pub fn SavedTown.plan(self) -> Plan {
  design = json.try_decode<Design>(@json) else panic("a saved design can't be read any more")
  grow(design, Terrain(design))
}

// How many lines there are, and the start of their hash.
pub fn print_of(lines: [Text]) -> Text {
  "{lines.size}:{codec.hex(sha256.sha256(lines.join("\n"))[..4])}"
}
