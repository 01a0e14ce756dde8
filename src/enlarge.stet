// Enlarges small targets into the free space around them.

import ./geometry { Length, Point, Rect, grown }
import ./layout { Layout, is_in_front, window_of }

// Whether the point is in the margin that one of the target's boxes gains. `extent` is the bounding
// box of what's exposed of it, so a large target that's mostly hidden counts as small.
pub fn is_in_margin(
  point: Point,
  layout: Layout,
  target: Size,
  extent: Rect,
  min_size: Length,
) -> Bool {
  proved require target < layout.targets.size

  window = window_of(layout.targets[target], layout.bounds)
  enlarged(extent, min_size, window).has(point) and is_free_for(point, layout, target)
}

// Grows each side that's under the minimum by the same amount at both ends, within the window.
fn enlarged(extent: Rect, min_size: Length, window: Rect) -> Rect {
  if extent.is_empty() { return extent }
  across = max(min_size - extent.width(), 0).ceil_div(2)
  down = max(min_size - extent.height(), 0).ceil_div(2)
  grown(extent, across, down, window)
}

// A button may spread over the panel that it sits on, but not over one that covers it, or over
// anything that can be chosen.
fn is_free_for(point: Point, layout: Layout, target: Size) -> Bool {
  proved require target < layout.targets.size

  other = layout.target_at(point) else return true
  layout.targets[other].kind is :inert and is_in_front(layout.targets, target, other)
}
