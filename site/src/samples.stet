// Designs to start from.
import ./design { Design, Marker, Place }

pub const harbour = Design {
  markers: [
    Marker { pattern: :circle, at: Place { x: 350, y: 390 }, reach: 280, angle: 15 },
    Marker { pattern: :grid, at: Place { x: 930, y: 260 }, reach: 220, angle: 338 },
    Marker { pattern: :grid, at: Place { x: 930, y: 580 }, reach: 170, angle: 20 },
  ],
  shore: course([(10, 640), (230, 730), (480, 700), (700, 770), (950, 740), (1190, 830)]),
  river: course([(560, 10), (690, 190), (650, 400), (720, 590), (690, 790)]),
  seed: 7,
}

fn course(stops: [(Int, Int)]) -> List<Place> { stops.map(((x, y)) => Place { x, y }) }
