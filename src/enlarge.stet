// Enlarges small targets into the free space around them.

import ./geometry {
  Length, Point, Rect, bounding_box, grown, has_none_empty, is_in_any, is_inside, is_within,
}
import ./layout { Layout, Patch, is_in_front, is_patch_of, window_of }
import ./target { is_over }

// Whether the aim is in the margin that a patch gains.
pub fn is_in_margin(
  aim: Point,
  under_aim: Size?,
  layout: Layout,
  patch: Patch,
  min_size: Length,
) -> Bool {
  proved require patch.owner < layout.targets.size, has_none_empty(patch.parts)
  proved require layout.shows(under_aim, aim)
  claim every box: Rect {
    if is_patch_of(patch, box, layout.bounds, layout.targets) {
      result
        == (is_free(aim, layout, patch.owner) and is_near(aim, layout, patch.owner, box, min_size))
    }
  }

  would_grow_to(aim, layout, patch, min_size) and is_free_for(under_aim, layout, patch.owner)
}

// Whether the point would be in the patch's margin if that space were free. What's exposed of it is
// measured as a whole, so a large target that's mostly hidden counts as small. But the margin
// follows the parts, so there's none beside a stretch that's hidden.
pub inline fn would_grow_to(point: Point, layout: Layout, patch: Patch, min_size: Length) -> Bool {
  proved require patch.owner < layout.targets.size, has_none_empty(patch.parts)
  claim every box: Rect {
    if is_patch_of(patch, box, layout.bounds, layout.targets) {
      result
        == (is_inside(point, window_of(layout.targets[patch.owner], layout.bounds))
          and is_near(point, layout, patch.owner, box, min_size))
    }
  }

  extent = bounding_box(patch.parts)
  across = growth(extent.width(), min_size)
  down = growth(extent.height(), min_size)
  window = window_of(layout.targets[patch.owner], layout.bounds)

  // `extent` is the smallest rectangle that holds what's exposed, so it grows the furthest.
  prove every part in patch.parts {
    is_in_any(part.nearest(point), patch.parts)
      and is_in_any(Point { x: part.left, y: part.top }, patch.parts)
      and is_in_any(Point { x: part.right - 1, y: part.bottom - 1 }, patch.parts)
  }

  prove every box: Rect {
    if is_patch_of(patch, box, layout.bounds, layout.targets) {
      holds_exposed_box(extent, layout, patch.owner, box)
    }
  }

  prove every box: Rect, outer: Rect {
    if is_patch_of(patch, box, layout.bounds, layout.targets)
        and holds_exposed_box(outer, layout, patch.owner, box) {
      extent.is_empty() or is_within(extent, outer)
    }
  }

  patch.parts.any(part => grown(part, across, down, window).has(point))
}

// How far each end of a side has to move for the side to reach the minimum.
fn growth(side: Size, min_size: Length) -> Length { max(min_size - side, 0).ceil_div(2) }

// A button may spread over the panel that it sits on, but not over one that covers it, or over
// anything that can be chosen.
fn is_free_for(under_aim: Size?, layout: Layout, target: Size) -> Bool {
  proved require target < layout.targets.size,
    if under_aim is some(other) { other < layout.targets.size }
  claim every point: Point {
    if layout.shows(under_aim, point) {
      is_free(point, layout, target)
        == (result and is_inside(point, window_of(layout.targets[target], layout.bounds)))
    }
  }

  other = under_aim else return true
  layout.targets[other].kind is :inert and is_in_front(layout.targets, target, other)
}

// Whether the point is in the margin of one of the target's boxes.
pub spec fn is_enlarged_to(point: Point, layout: Layout, index: Int, min_size: Int) -> Bool {
  is_free(point, layout, index)
    and any box in layout.targets[index].boxes { is_near(point, layout, index, box, min_size) }
}

// The same, if that space were free.
pub spec fn would_be_enlarged_to(point: Point, layout: Layout, index: Int, min_size: Int) -> Bool {
  0 <= index < layout.targets.size
    and is_inside(point, layout.bounds)
    and (if layout.targets[index].clip is some(clip) { is_inside(point, clip) })
    and any box in layout.targets[index].boxes { is_near(point, layout, index, box, min_size) }
}

// Whether the target may spread over this point.
pub spec fn is_free(point: Point, layout: Layout, index: Int) -> Bool {
  0 <= index < layout.targets.size
    and is_inside(point, layout.bounds)
    and (if layout.targets[index].clip is some(clip) { is_inside(point, clip) })
    and every other in 0..layout.targets.size {
      if layout.exposes(other, point) {
        layout.targets[other].kind is :inert and is_over(layout.targets, index, other)
      }
    }
}

// Whether what's exposed of a box would reach this point, if its extent grew to the minimum size.
// Any rectangle around it can stand for the extent, since a larger one only grows less.
pub spec fn is_near(point: Point, layout: Layout, index: Int, box: Rect, min_size: Int) -> Bool {
  any outer: Rect, from: Point {
    is_inside(from, box)
      and layout.exposes(index, from)
      and holds_exposed_box(outer, layout, index, box)
      and is_bridged(point.x - from.x, outer.right - outer.left, min_size)
      and is_bridged(point.y - from.y, outer.bottom - outer.top, min_size)
  }
}

// Whether a rectangle holds all that's exposed of a box. It needn't be the smallest that does.
spec fn holds_exposed_box(rect: Rect, layout: Layout, index: Int, box: Rect) -> Bool {
  every point: Point {
    if is_inside(point, box) and layout.exposes(index, point) { is_inside(point, rect) }
  }
}

// A side grows equally at both ends, so it may end up one more than the minimum.
spec fn is_bridged(gap: Int, side: Int, min_size: Int) -> Bool {
  gap == 0 or side + 2 * max(gap, -gap) <= min_size + 1
}
