import random
import ./model { Model, Tally }
import ./outline { Contour }

fn put_points<S: Sink>(edit sink: S, points: [Point]) {
  for index in 1..points.size { put_point(edit sink, points[..index], points[index]) }
}

fn reads_back(points: [Point]) -> Bool {
  model = Model.even()
  bytes = symbols.encode(model, (edit writer) => put_points(edit writer, points))
  var reader = Reader.new(model, bytes), decoded = copy points[..1]
  for _ in 1..points.size { decoded.push(read_point(edit reader, decoded)) }
  decoded == points
}

test "any points read back" (contour: Contour) { expect reads_back(contour) }

test "points at the edges of every range read back" (seed: u64) {
  var rng = random.new(seed)
  edges = [Int.min_value(), -(1 << 30), -1, 0, 1, 1 << 30, (1 << 30) + 1, 1 << 31, Int.max_value()]
  points = List.filled_by(100, _ => {
    Point {
      x: edges[rng.below(edges.size)],
      y: edges[rng.below(edges.size)],
      on_curve: rng.chance(0.5),
    }
  })

  expect reads_back(points)
}

// Returns the bits per segment of a random cubic curve. With `is_smooth`, each segment sets off in
// the direction that the last one ended in.
fn bits_per_segment(is_smooth: Bool) -> Int {
  var rng = random.new(1), angle = 0.0
  var points: List<Point> = [Point { x: 0, y: 0, on_curve: true }]
  for index in 0..3000 {
    if not is_smooth or index % 3 != 0 { angle += rng.float() - 0.5 }
    length = 100.0 + 100.0 * rng.float()
    dx = (length * angle.cos()).round().to_int_clamped(-200, 200)
    dy = (length * angle.sin()).round().to_int_clamped(-200, 200)
    points.push(points[index].after(Step { dx, dy, on_curve: index % 3 == 2 }))
  }

  var tally = Tally.new()
  put_points(edit tally, points)
  symbols.encode(tally.model(), (edit writer) => put_points(edit writer, points)).size * 8 / 1000
}

test "a smooth join takes several bits less than a slight corner" {
  expect bits_per_segment(true) + 4 <= bits_per_segment(false)
}
