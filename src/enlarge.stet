// Enlarges small targets into the free space around them.

import ./geometry { Length, Point, bounding_box, grown }
import ./layout { Layout, Patch, is_in_front, window_of }

// Whether the point is in the margin that a patch gains. What's exposed of it is measured as a
// whole, so a large target that's mostly hidden counts as small. But the margin follows the parts,
// so there's none beside a stretch that's hidden.
pub fn is_in_margin(point: Point, layout: Layout, patch: Patch, min_size: Length) -> Bool {
  proved require patch.owner < layout.targets.size

  extent = bounding_box(patch.parts)
  across = growth(extent.width(), min_size)
  down = growth(extent.height(), min_size)
  window = window_of(layout.targets[patch.owner], layout.bounds)
  patch.parts.any(part => grown(part, across, down, window).has(point))
    and is_free_for(point, layout, patch.owner)
}

// How far each end of a side has to move for the side to reach the minimum.
fn growth(side: Size, min_size: Length) -> Length { max(min_size - side, 0).ceil_div(2) }

// A button may spread over the panel that it sits on, but not over one that covers it, or over
// anything that can be chosen.
fn is_free_for(point: Point, layout: Layout, target: Size) -> Bool {
  proved require target < layout.targets.size

  other = layout.target_at(point) else return true
  layout.targets[other].kind is :inert and is_in_front(layout.targets, target, other)
}
