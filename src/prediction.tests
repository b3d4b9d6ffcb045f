fn bend_between(first: (Int, Int), second: (Int, Int)) -> Bend {
  heading = Heading.of(Step { dx: first.0, dy: first.1, on_curve: true })
  heading.bend(heading.offset(Step { dx: second.0, dy: second.1, on_curve: false }))
}

test "a smooth join is predicted exactly in every octant" {
  (x, y) = each((30, 10), (10, 30))
  (dx, dy) = (each(-1, 1) * x, each(-1, 1) * y)
  expect bend_between((dx, dy), (3 * dx, 3 * dy)) == :smooth(0)
}

test bend_between {
  (30, 10), (50, 16)  => :smooth(-1)
  (30, 10), (60, 0)   => :level
  (30, 0), (60, 0)    => :level
  (30, 10), (60, 50)  => :left(29)
  (30, 10), (-60, -5) => :right(4)
  (0, 0), (7, 3)      => :left(2)
}

test "any step can follow any other" (first: Step, second: Step) {
  heading = Heading.of(first)
  offset = heading.offset(second)
  expect heading.step(heading.bent(offset.along, heading.bend(offset)), second.on_curve) == second
}
