import ../audit
import ../geometry/point { heading, point }
import ../rules/road { Street }
import ../rules/sheet { Spot }

const junction = point(300.0, 300.0)

// A road that leaves the junction at this many degrees from the first avenue, which goes east.
fn arm(degrees: Int, kind: Kind) -> Road {
  far_end = junction + heading(F64(degrees).to_radians()) * 60.0
  street = Street { name: "Arm {degrees}", kind }
  Road { from: Spot.near(junction), to: Spot.near(far_end), street }
}

// An avenue's far end is a dead end, which no town has.
fn faults_with(arms: [Road]) -> List<Text> {
  roads = [arm(0, :avenue)] + arms
  audit.avenue_end_faults(roads, streets(roads)).filter(it => it.ends_with(" 300,300"))
}

test "an avenue can turn into any street, at any angle" {
  expect faults_with([arm(15 * each(2..=22), each(Kind.side_street, Kind.quay, Kind.avenue))]) == []
}

test "it can end against the side of one, at any slant" {
  (degrees, kind) = (10 * each(2..=16), each(Kind.side_street, Kind.quay))
  expect faults_with([arm(degrees, kind), arm(degrees + 180, kind)]) == []
}

test "it can end at a fork" {
  (first, apart) = (40 * each(1..=4), 40 * each(1..=4))
  expect faults_with([
    arm(first, :side_street),
    arm(first + apart, each(Kind.side_street, Kind.avenue)),
  ]) == []
}
