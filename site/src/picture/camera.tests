test "pointing at where a place is drawn finds that place" (x: u8, y: u8) {
  at = point(F64(x), F64(y))
  expect (unproject(project(at, 0.0)) - at).length() < 1e-9
}

test "a wide canvas shows the whole scene in its middle" {
  frame = Frame(point(1480.0, 740.0), 0.0)
  expect frame.corner == point(-100.0, 0.0) and frame.zoom == 1.0
}

test "a phone shows the part around the focus, and stops at the scene's ends" {
  lefts = [0.0, 500.0, 1280.0].map(focus => Frame(point(320.0, 400.0), focus).corner.x)
  expect lefts == [0.0, 180.0, 640.0]
}
