// Small numbers make generated rectangles overlap often. Some of them are empty or inside out.
type Small = Int where 0 <= it <= 8
data SmallRect { left: Small, top: Small, right: Small, bottom: Small }

fn SmallRect.rect(self) -> Rect {
  Rect { left: @left, top: @top, right: @right, bottom: @bottom }
}

fn grid() -> List<Point> { List.filled_by(81, i => Point(i % 9, i / 9)) }

test "a rectangle has its left and top edges, but not its right and bottom ones" {
  rect = Rect(10, 20, 5, 3)
  expect rect.has(Point(10, 20)) and rect.has(Point(14, 22))
  expect not rect.has(each(Point(9, 20), Point(10, 19), Point(15, 22), Point(14, 23)))
  expect not rect.overlaps(Rect(15, 20, 5, 3))
}

test "a rectangle that's inside out is empty" {
  rect = Rect { left: 5, top: 5, right: 0, bottom: 0 }
  expect rect.is_empty() and rect.width() == 0 and rect.height() == 0
}

test "the distance across the whole grid doesn't overflow" {
  far = 1_000_000_000
  expect Point(-far, -far).squared_distance(Point(far, far)) == 8_000_000_000_000_000_000
}

test "no point of a rectangle is closer than the nearest" (small: SmallRect, x: Small, y: Small) {
  rect = small.rect()
  if rect.is_empty() { return }
  from = Point(x, y)
  distances = grid().filter(point => rect.has(point)).map(point => point.squared_distance(from))
  expect distances.min() == rect.nearest(from).squared_distance(from)
}

test "each point that no hole took is in just one part" (whole: SmallRect, holes: List<SmallRect>) {
  var parts: List<Rect> = [whole.rect()]
  for hole in holes { parts = subtract(parts, hole.rect()) }
  for point in grid() {
    is_left = whole.rect().has(point) and not holes.any(hole => hole.rect().has(point))
    expect parts.count(part => part.has(point)) == Int(is_left)
  }
}

test "the nearest point and the bounding box take in every part, apart from empty ones" {
  parts = [Rect(50, 50, 0, 0), Rect(0, 0, 2, 2), Rect(10, 4, 2, 2), Rect(7, 7, 0, 9)]
  expect nearest_in(parts, Point(8, 8)) == Point(10, 5)
  expect bounding_box(parts) == Rect(0, 0, 12, 6)
  expect nearest_in([], Point(8, 8)) is none and bounding_box([]).is_empty()
}
