// A finger's contact with the screen, and how much of it falls on a rectangle.

import ./geometry { Coordinate, Length, Point, Rect, is_in_any, is_inside }

// The contact is every point within the radius of the center, so a radius of 0 is just the center.
pub data Touch { center: Point, radius: Length }

// How far from what they aim at a person's touches land. For someone who lands low, y is positive.
pub data Offset { x: Coordinate = 0, y: Coordinate = 0 }

// All of a finger's pressure comes to 4 times the fourth power of its diameter.
pub type Pressure = i128 where 0 <= it < 1 << 126

pub fn Touch.new(x: Coordinate, y: Coordinate, radius: Length) -> Touch {
  Touch { center: Point { x, y }, radius }
}

// Returns the aim, which is where the touch would have been centered without the person's habit.
// Nobody aims off the screen, so it stops at the edge.
pub fn undo_offset(touch: Touch, offset: Offset, bounds: Rect) -> Point {
  proved require not bounds.is_empty()
  claim result == aim_of(touch, offset, bounds)

  Point {
    x: (touch.center.x - offset.x).clamp(bounds.left, bounds.right - 1),
    y: (touch.center.y - offset.y).clamp(bounds.top, bounds.bottom - 1),
  }
}

pub fn Touch.overlaps(self, rect: Rect) -> Bool {
  claim if result { is_in_contact(rect.nearest(@center), self) }
  claim result == any point: Point { is_inside(point, rect) and is_in_contact(point, self) }

  not rect.is_empty() and rect.nearest(@center).squared_distance(@center) <= @radius * @radius
}

pub fn overlaps_any(touch: Touch, rects: [Rect]) -> Bool {
  claim result == any point: Point { is_in_any(point, rects) and is_in_contact(point, touch) }

  rects.any(rect => touch.overlaps(rect))
}

// Returns the pressure that falls on the rectangle. A fingertip presses hardest in the middle, so
// along each axis, the pressure falls evenly to 0 at the radius. It's a whole number, so that the
// pressures on pieces add up to just the same however they're cut.
pub fn pressure_on(touch: Touch, rect: Rect) -> Pressure {
  i128(pressure_along(rect.left, rect.right, touch.center.x, touch))
    * pressure_along(rect.top, rect.bottom, touch.center.y, touch)
}

// Returns the pressure that a rectangle of this size would get if the finger were centered on it.
pub fn most_pressure_on(touch: Touch, rect: Rect) -> Pressure {
  4 * i128(pressure_within(rect.width(), touch)) * pressure_within(rect.height(), touch)
}

// How many cells the contact spans, which is also how many half cells its edge is from its middle.
pub fn diameter(touch: Touch) -> Int { 2 * touch.radius + 1 }

// The pressure along one axis, on the cells from `from` up to `to`.
fn pressure_along(from: Coordinate, to: Coordinate, center: Coordinate, touch: Touch) -> Int {
  claim 0 <= result <= 8_000_000_008_000_000_002  // That's twice the largest diameter squared.

  if to <= from { return 0 }
  pressure_within(2 * (to - center) - 1, touch) - pressure_within(2 * (from - center) - 1, touch)
}

// The pressure along one axis, from the finger's middle to this many half cells away, with their
// sign.
fn pressure_within(halves: Int, touch: Touch) -> Int {
  beyond = diameter(touch) - halves.clamp(-diameter(touch), diameter(touch)).abs()
  within = diameter(touch) * diameter(touch) - beyond * beyond
  if halves < 0 { -within } else { within }
}

pub spec fn is_in_contact(point: Point, touch: Touch) -> Bool {
  across = point.x - touch.center.x
  down = point.y - touch.center.y
  across * across + down * down <= touch.radius * touch.radius
}

// The touch's center less the offset, stopped at the edge of the screen.
pub spec fn aim_of(touch: Touch, offset: Offset, bounds: Rect) -> Point {
  Point {
    x: max(bounds.left, min(touch.center.x - offset.x, bounds.right - 1)),
    y: max(bounds.top, min(touch.center.y - offset.y, bounds.bottom - 1)),
  }
}
