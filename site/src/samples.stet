// Designs to start from.
import ./design { Design, Marker, Place }

pub const harbour = Design {
  markers: [
    Marker { pattern: :circle, at: Place { x: 400, y: 400 }, reach: 290, angle: 15 },
    Marker { pattern: :grid, at: Place { x: 900, y: 270 }, reach: 220, angle: 338 },
    Marker { pattern: :grid, at: Place { x: 860, y: 560 }, reach: 170, angle: 20 },
  ],
  shore: course([(10, 640), (230, 730), (480, 700), (700, 770), (950, 740), (1190, 830)]),
  seed: 7,
}

fn course(stops: [(Int, Int)]) -> List<Place> { stops.map(((x, y)) => Place { x, y }) }
