// Points and rectangles on a grid of whole units. A point stands for one cell of the grid, such as
// a pixel, so every question about what's inside what has an exact answer.

// With this range, the square of any distance fits in an Int.
pub type Coordinate = Int where -1_000_000_000 <= it <= 1_000_000_000
pub type Length = Int where 0 <= it <= 1_000_000_000

pub data Point { x: Coordinate, y: Coordinate }

// The left and top edges are inside, and the right and bottom ones aren't. A rectangle whose edges
// meet or cross is empty.
pub data Rect { left: Coordinate, top: Coordinate, right: Coordinate, bottom: Coordinate }

pub fn Point.new(x: Coordinate, y: Coordinate) -> Point { Point { x, y } }

pub fn Point.squared_distance(self, other: Point) -> Int {
  (@x - other.x) * (@x - other.x) + (@y - other.y) * (@y - other.y)
}

pub fn Rect.new(left: Coordinate, top: Coordinate, width: Length, height: Length) -> Rect {
  require left + width <= 1_000_000_000, top + height <= 1_000_000_000

  Rect { left, top, right: left + width, bottom: top + height }
}

pub fn Rect.width(self) -> Int { max(@right - @left, 0) }

pub fn Rect.height(self) -> Int { max(@bottom - @top, 0) }

pub fn Rect.is_empty(self) -> Bool { @right <= @left or @bottom <= @top }

pub fn Rect.has(self, point: Point) -> Bool {
  claim result == is_inside(point, self)

  @left <= point.x < @right and @top <= point.y < @bottom
}

pub fn Rect.intersection(self, other: Rect) -> Rect {
  Rect {
    left: max(@left, other.left),
    top: max(@top, other.top),
    right: min(@right, other.right),
    bottom: min(@bottom, other.bottom),
  }
}

pub fn Rect.overlaps(self, other: Rect) -> Bool { not @intersection(other).is_empty() }

// Returns the rectangle's own point that's closest to the given one.
pub fn Rect.nearest(self, point: Point) -> Point {
  require not @is_empty()
  claim is_inside(result, self)
  claim if is_inside(point, self) { result == point }
  claim every other: Point {
    if is_inside(other, self) { is_as_close(result, other, point) }
  }

  Point { x: point.x.clamp(@left, @right - 1), y: point.y.clamp(@top, @bottom - 1) }
}

// Moves each edge outward, and returns what's within the limit.
pub fn grown(rect: Rect, across: Length, down: Length, limit: Rect) -> Rect {
  Rect {
    left: max(rect.left - across, limit.left),
    top: max(rect.top - down, limit.top),
    right: min(rect.right + across, limit.right),
    bottom: min(rect.bottom + down, limit.bottom),
  }
}

// Returns the closest point that's in any of the parts.
pub fn nearest_in(parts: [Rect], to: Point) -> Point? {
  claim if result is some(point) { is_in_any(point, parts) }
  claim every point: Point {
    if is_in_any(point, parts) { result is some(nearest) and is_as_close(nearest, point, to) }
  }

  var best: Point? = none
  for part in parts {
    if part.is_empty() { continue }
    point = part.nearest(to)
    if best is some(other) and other.squared_distance(to) <= point.squared_distance(to) { continue }
    best = point
  }

  best
}

// Returns the smallest rectangle that holds all the parts, which is empty if they all are.
pub fn bounding_box(parts: [Rect]) -> Rect {
  claim every point: Point {
    if is_in_any(point, parts) { is_inside(point, result) }
  }

  claim every outer: Rect {
    if every part in parts { part.is_empty() or is_within(part, outer) } {
      result.is_empty() or is_within(result, outer)
    }
  }

  var box = Rect { left: 0, top: 0, right: 0, bottom: 0 }
  for part in parts { box = joined(box, part) }
  box
}

fn joined(a: Rect, b: Rect) -> Rect {
  if a.is_empty() { return b }
  if b.is_empty() { return a }
  Rect {
    left: min(a.left, b.left),
    top: min(a.top, b.top),
    right: max(a.right, b.right),
    bottom: max(a.bottom, b.bottom),
  }
}

// Returns what's left of the parts once the hole is cut out of them. If the parts don't overlap
// each other, then neither do the results.
pub fn subtract(parts: [Rect], hole: Rect) -> List<Rect> {
  claim has_none_empty(result)
  claim every point: Point {
    is_in_any(point, result) == (is_in_any(point, parts) and not is_inside(point, hole))
  }

  var rest = List<Rect>()
  for part in parts {
    cut = part.intersection(hole)
    if cut.is_empty() {
      add_part(edit rest, part)
    } else {
      add_part(edit rest, Rect { ..part, bottom: cut.top })
      add_part(edit rest, Rect { ..cut, left: part.left, right: cut.left })
      add_part(edit rest, Rect { ..cut, left: cut.right, right: part.right })
      add_part(edit rest, Rect { ..part, top: cut.bottom })
    }
  }

  rest
}

fn add_part(edit parts: List<Rect>, part: Rect) {
  claim every point: Point {
    is_in_any(point, parts) == (is_in_any(point, old parts) or is_inside(point, part))
  }

  if not part.is_empty() { parts.push(part) }
}

pub spec fn is_inside(point: Point, rect: Rect) -> Bool {
  rect.left <= point.x and point.x < rect.right and rect.top <= point.y and point.y < rect.bottom
}

pub spec fn is_within(inner: Rect, outer: Rect) -> Bool {
  outer.left <= inner.left
    and inner.right <= outer.right
    and outer.top <= inner.top
    and inner.bottom <= outer.bottom
}

pub spec fn is_in_any(point: Point, rects: [Rect]) -> Bool {
  any rect in rects { is_inside(point, rect) }
}

pub spec fn has_none_empty(rects: [Rect]) -> Bool {
  every rect in rects { rect.left < rect.right and rect.top < rect.bottom }
}

pub spec fn is_as_close(a: Point, b: Point, to: Point) -> Bool {
  (a.x - to.x) * (a.x - to.x) + (a.y - to.y) * (a.y - to.y)
    <= (b.x - to.x) * (b.x - to.x) + (b.y - to.y) * (b.y - to.y)
}
