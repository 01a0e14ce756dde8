import ./scenes { Place, Span, points_of, small_screen }

test "the contact is round" {
  touch = Touch(0, 0, 5)
  expect touch.overlaps(Rect(3, 4, 9, 9)) and touch.overlaps(Rect(5, 0, 9, 9))
  expect not touch.overlaps(Rect(4, 4, 9, 9)) and not touch.overlaps(Rect(6, 0, 9, 9))
  expect not touch.overlaps(Rect(0, 0, 0, 9))
}

test "the aim is the touch without the offset, and stays on the screen" {
  expect undo_offset(Touch(10, 10, 3), Offset { x: -2, y: 4 }, small_screen) == Point(12, 6)
  expect undo_offset(Touch(22, 1, 3), Offset { x: -9, y: 4 }, small_screen) == Point(23, 0)
}

test "all the pressure is within the radius" (radius: Span) {
  touch = Touch(0, 0, radius)
  side = 2 * radius + 1
  expect pressure_on(touch, Rect(-radius, -radius, side, side)) == 4 * side.pow(4)
  expect pressure_on(touch, Rect(radius + 1, -50, 100, 100)) == 0
}

test "the pressure is greatest in the middle, and the same on both sides" {
  strips = [-8, 0, 8].map(x => pressure_on(Touch(0, 0, 10), Rect(x, -50, 1, 100)))
  expect strips[1] > 4 * strips[0] and strips[0] == strips[2]
}

test "pressures add up, and none beats a centered finger's" (x: Place, width: Span, radius: Span) {
  touch = Touch(x, 3, radius)
  rect = Rect(2, 1, width, 7)
  var total: i128 = 0
  for point in points_of(rect) { total += pressure_on(touch, Rect(point.x, point.y, 1, 1)) }
  expect total == pressure_on(touch, rect)
  expect total <= most_pressure_on(touch, rect)
}

test "the largest finger still tells where the smallest rectangle is" {
  touch = Touch(0, 0, 1_000_000_000)
  dot = Rect(500_000_000, 0, 1, 1)
  expect (F64(pressure_on(touch, dot)) / F64(most_pressure_on(touch, dot)) - 0.5).abs() < 1e-6
}
