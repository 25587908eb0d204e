import ../geometry/point { heading, point }
import ../rules/road { Street }
import ../rules/sheet { Spot }
import ../tests/audit/audit

const junction = point(300.0, 300.0)

// A road that leaves the junction at this many degrees from the first avenue, which goes east.
fn arm(degrees: Int, kind: Kind) -> Road {
  far_end = junction + heading(F64(degrees).to_radians()) * 60.0
  street = Street { name: "Arm {degrees}", kind }
  Road { from: Spot.near(junction), to: Spot.near(far_end), street }
}

// An avenue's far end is a dead end, which no town has.
fn faults_with(arms: [Road]) -> List<Text> {
  roads = [arm(0, :avenue)] + arms
  audit.avenue_end_faults(roads, streets(roads)).filter(it => it.ends_with(" 300,300"))
}

test "an avenue can turn into any street, at any angle" {
  expect faults_with([arm(15 * each(2..=22), each(Kind.side_street, Kind.quay, Kind.avenue))]) == []
}

test "it can end against the side of one, at any slant" {
  (degrees, kind) = (10 * each(2..=16), each(Kind.side_street, Kind.quay))
  expect faults_with([arm(degrees, kind), arm(degrees + 180, kind)]) == []
}

test "it can end at a fork" {
  (first, apart) = (40 * each(1..=4), 40 * each(1..=4))
  expect faults_with([
    arm(first, :side_street),
    arm(first + apart, each(Kind.side_street, Kind.avenue)),
  ]) == []
}

// A street that leaves the junction by a short road, and then turns to go on at `onward` degrees.
fn kinked_arm(degrees: Int, metres: F64, onward: Int, kind: Kind) -> List<Road> {
  kink = junction + heading(F64(degrees).to_radians()) * metres
  far_end = kink + heading(F64(onward).to_radians()) * 60.0
  first = Road { ..arm(onward, kind), to: Spot.near(kink) }
  [first, Road { ..first, from: first.to, to: Spot.near(far_end) }]
}

test "it can end where a side street sets off one way, and at once turns another" {
  (slant, degrees, metres) = (30 * each(2..=4), 10 * each(-8..=8) + 5, each(1.0, 3.0))
  rim = [slant, slant + 180].flat_map(it => kinked_arm(it, 3.0, it, :boulevard))
  side_street = kinked_arm(degrees, metres, degrees.sign() * each(40, 90), :side_street)
  expect faults_with(rim + side_street) == []
}

test "or against a street that does" {
  (degrees, metres, onward) = (10 * each(1..=12), each(1.0, 3.0), 30 * each(2..=5))
  side_street = kinked_arm(degrees, metres, onward, :side_street)
  expect faults_with(side_street + [arm(onward + 180, :side_street)]) == []
}
