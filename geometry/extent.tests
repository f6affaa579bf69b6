import ./shapes { oval, points, rectangle, turned, u_shape }

test "the axes follow a rectangle however it's turned" (degrees: u8) {
  (long, short) = axes(Outline.new(turned(rectangle(20, 70), degrees), []))
  expect long.length().is_near(70.0, 1e-9) and short.length().is_near(20.0, 1e-9)
}

test "the long axis of an oval is close to its length" (degrees: u8) {
  (long, _) = axes(Outline.new(turned(oval(200, 80, 120), degrees), []))
  expect long.length() > 190.0
}

test "a rectangle is exactly as wide as its short side" (degrees: u8) {
  land = Outline.new(turned(rectangle(10, 70), degrees), [])
  expect find_circle(land, 10.0) is not none and find_circle(land, 10.001) is none
}

test "a triangle is as wide as its inscribed circle" {
  land = Outline.new(points([(0, 0), (40, 0), (0, 30)]), [])
  expect find_circle(land, 19.6) is not none and find_circle(land, 20.1) is none
}

test "a bent shape is narrower than the box around it" {
  land = Outline.new(u_shape(), [])
  expect find_circle(land, 30.0) is not none and find_circle(land, 32.0) is none
}
