import ./outline { Point }

test "a trace goes around its contour in either direction, and past its start" {
  triangle: Contour = [
    Point { x: 0, y: 0, on_curve: true },
    Point { x: 10, y: 0, on_curve: false },
    Point { x: 10, y: 20, on_curve: true },
  ]

  var forward = Trace { letter: 0, contour: 0, point: 2, is_backward: false }
  expect forward.take_step(triangle) == Step { dx: -10, dy: -20, on_curve: true }
  expect forward.take_step(triangle) == Step { dx: 10, dy: 0, on_curve: false }

  var backward = Trace { letter: 0, contour: 0, point: 0, is_backward: true }
  expect backward.take_step(triangle) == Step { dx: 10, dy: 20, on_curve: true }
  expect backward.take_step(triangle) == Step { dx: 0, dy: -20, on_curve: false }
  expect backward.advanced(triangle, -2).point == 0
}
