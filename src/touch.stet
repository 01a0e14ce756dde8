// A finger's contact with the screen, and how much of it falls on a rectangle.

import ./geometry { Coordinate, Length, Point, Rect, is_in_any, is_inside }

// The contact is every point within the radius of the center, so a radius of 0 is just the center.
pub data Touch { center: Point, radius: Length }

// How far from what they aim at a person's touches land. For someone who lands low, y is positive.
pub data Offset { x: Coordinate = 0, y: Coordinate = 0 }

pub fn Touch.new(x: Coordinate, y: Coordinate, radius: Length) -> Touch {
  Touch { center: Point { x, y }, radius }
}

// Returns the touch that the person would have made without their habit. Nobody aims off the
// screen, so it stops at the edge.
pub fn aimed(touch: Touch, offset: Offset, bounds: Rect) -> Touch {
  proved require not bounds.is_empty()
  claim result == aim_of(touch, offset, bounds)

  x = (touch.center.x - offset.x).clamp(bounds.left, bounds.right - 1)
  y = (touch.center.y - offset.y).clamp(bounds.top, bounds.bottom - 1)
  Touch(x, y, touch.radius)
}

pub fn Touch.overlaps(self, rect: Rect) -> Bool {
  claim if result { is_in_contact(rect.nearest(@center), self) }
  claim result == any point: Point { is_inside(point, rect) and is_in_contact(point, self) }

  not rect.is_empty() and rect.nearest(@center).squared_distance(@center) <= @radius * @radius
}

pub fn overlaps_any(touch: Touch, rects: [Rect]) -> Bool {
  claim result == any point: Point { is_in_any(point, rects) and is_in_contact(point, touch) }

  rects.any(rect => touch.overlaps(rect))
}

// Returns the share of the finger's pressure that falls on the rectangle, from 0 to 1. A fingertip
// presses hardest in the middle, so along each axis, the pressure falls evenly to 0 at the radius.
pub fn pressure_on(touch: Touch, rect: Rect) -> F64 {
  share_between(rect.left - touch.center.x, rect.right - touch.center.x, touch)
    * share_between(rect.top - touch.center.y, rect.bottom - touch.center.y, touch)
}

// Returns the share that a rectangle of this size would get if the finger were centered on it.
pub fn most_pressure_on(touch: Touch, rect: Rect) -> F64 {
  4.0 * share_within(F64(rect.width()) / 2.0, touch) * share_within(F64(rect.height()) / 2.0, touch)
}

// The distance from the middle of the center's cell to the far side of the last cell in contact.
pub fn half_width(touch: Touch) -> F64 { F64(touch.radius) + 0.5 }

// The two edges are measured from the start of the center's cell.
fn share_between(from: Int, to: Int, touch: Touch) -> F64 {
  share_within(F64(to) - 0.5, touch) - share_within(F64(from) - 0.5, touch)
}

// The share of one axis between the finger's middle and this distance, with the distance's sign.
fn share_within(distance: F64, touch: Touch) -> F64 {
  fraction = (distance / half_width(touch)).clamp(-1.0, 1.0)
  fraction - fraction * fraction.abs() / 2.0
}

pub spec fn is_in_contact(point: Point, touch: Touch) -> Bool {
  across = point.x - touch.center.x
  down = point.y - touch.center.y
  across * across + down * down <= touch.radius * touch.radius
}

// The touch less the offset, stopped at the edge of the screen.
pub spec fn aim_of(touch: Touch, offset: Offset, bounds: Rect) -> Touch {
  x = max(bounds.left, min(touch.center.x - offset.x, bounds.right - 1))
  y = max(bounds.top, min(touch.center.y - offset.y, bounds.bottom - 1))
  Touch { center: Point { x, y }, radius: touch.radius }
}
