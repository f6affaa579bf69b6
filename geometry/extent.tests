import random
import vectors { vec2 }
import ./shapes { oval, points, rectangle, turned, u_shape }

test "the axes follow a rectangle however it's turned" (degrees: u8) {
  Axes { long, short } = axes(Outline.new(turned(rectangle(20, 70), degrees), []))
  expect long.length().is_near(70.0, 1e-9) and short.length().is_near(20.0, 1e-9)
}

test "the long axis of an oval is close to its length" (degrees: u8) {
  long = axes(Outline.new(turned(oval(200, 80, 120), degrees), [])).long
  expect long.length() > 190.0
}

test "a rectangle is exactly as wide as its short side" (degrees: u8) {
  land = Outline.new(turned(rectangle(10, 70), degrees), [])
  expect find_circle(land, 10.0) is not none and find_circle(land, 10.001) is none
}

test "a triangle is as wide as its inscribed circle" {
  land = Outline.new(points([(0, 0), (40, 0), (0, 30)]), [])
  expect find_circle(land, 19.6) is not none and find_circle(land, 20.1) is none
}

test "a bent shape is narrower than the box around it" {
  land = Outline.new(u_shape(), [])
  expect find_circle(land, 30.0) is not none and find_circle(land, 32.0) is none
}

// Land is this many powers of ten longer than it's wide.
type Slenderness = Int where 1 <= it <= 9

fn check_width(corners: [Point], width: F64) {
  land = Outline.new(corners, [])
  expect find_circle(land, width / 1.021) is not none and find_circle(land, width * 1.01) is none
}

test "a bent strip of any length is as wide as its bend" (slenderness: Slenderness, degrees: u8) {
  far = 10.pow(slenderness)
  corners = points([(0, 0), (far, 0), (far, 1), (1, 1), (1, far), (0, far)])
  check_width(turned(corners, degrees), 4.0 - 2.0 * 2.0.sqrt())
}

test "a triangle of any proportions is as wide as its inscribed circle" (
  slenderness: Slenderness,
  seed: u32,
) {
  var rng = random.new(seed)
  base = 10.0.pow(F64(slenderness) * rng.float())
  tip = vec2(base * (2.0 * rng.float() - 0.5), 1.0)
  perimeter = base + tip.length() + (tip - vec2(base, 0.0)).length()
  corners = turned([vec2(0.0, 0.0), vec2(base, 0.0), tip], rng.below(360))
  check_width(corners, 2.0 * base / perimeter)
}

test "a fence that passes close to an inner corner leaves a neck" {
  land = Outline.new(points([(40, 0), (40, 60), (0, 60), (0, 40), (37, 30), (0, 20), (0, 0)]), [])
  expect is_pinched(land, 1, 4.0) and not is_pinched(land, 1, 3.0)
}

test "a fence that meets the outline at a sharp angle leaves a spike" {
  expect is_pinched(Outline.new(points([(0, 0), (100, 0), (100, 50)]), []), 1, 5.0)
  expect not is_pinched(Outline.new(points([(0, 0), (100, 0), (100, 70)]), []), 1, 5.0)
}

test "a rectangle of just the width isn't pinched" (degrees: u8) {
  expect not is_pinched(Outline.new(turned(rectangle(70, 10), degrees), []), 1, 10.0)
}

test "a thin tail is a spike even if it's short" {
  land = Outline.new(points([(12, 0), (12, 40), (10, 40), (10, 30), (0, 30), (0, 0)]), [])
  expect is_pinched(land, 1, 8.0)
}
