test "a tall lot fills the plan's height, with north up" {
  frame = Frame.around([Point { x: 10.0, y: 0.0 }, Point { x: 110.0, y: 284.0 }])
  expect frame.scale == 2.0 and frame.bar_feet() == 50
  expect frame.points([Point { x: 10.0, y: 0.0 }, Point { x: 110.0, y: 284.0 }])
    == "300.00,644.00 500.00,76.00"
}

test "there's a frame even with nothing to draw" {
  expect Frame.around([]).place(Point {}) == Point { x: 400.0, y: 360.0 }
}
