import ./plane { point }
import ./seat { Crack }
import ./sitter { Part }

fn fall_at(x: F64, y: F64) -> Fate? {
  var gran = Sitter(:gran)
  for _ in 0..120 {
    gran.act(Part { who: :gran, cushion: 0, routine: [:doze] }, 0.0)
  }

  seat = Seat { valleys: [], cracks: [Crack { seam: :left }, Crack { seam: :right, gape: 1.0 }] }
  fall(:nickel, point(x, y), point(0.0, 30.0), seat, [gran])
}

test "a coin falls into an open crack, into a pocket, or off the front" {
  expect fall_at(240.0, 80.0) == :banked(:right)
  expect fall_at(64.0, 50.0) == :pocketed(:gran)
  expect fall_at(200.0, 120.5) == :dropped
}

test "a coin rolls on over a shut crack, past a pocket, and along the edge" {
  expect fall_at(80.0, 80.0) is none and fall_at(64.0, 53.0) is none
  expect fall_at(200.0, 120.0) is none
}
