// Shows that what the code for hosts works out from patches is what the rules say of targets.

part of hosts

// Each rule can only apply to the target under the aim, so that's the only one to look at.
pub proof fn hosts_go_by_the_aim(
  touched: Set<Size>,
  touch: Touch,
  offset: Offset,
  layout: Layout,
  under_aim: Size?,
  min_size: Length,
) {
  require is_in_doubt(touch, layout), are_touched_guests(touched, touch, layout)
  require layout.shows(under_aim, aim_of(touch, offset, layout.bounds))
  claim every index in 0..layout.targets.size {
    gives_way(touch, offset, layout, index, min_size)
      == (under_aim == index
        and is_near_miss(touch, aim_of(touch, offset, layout.bounds), layout, index, min_size))
  }

  claim every index in 0..layout.targets.size {
    is_favored(touch, offset, layout, index, min_size)
      == (under_aim == index
        and touched.has(index)
        and layout.targets[index].kind is :ordinary
        and not gives_way(touch, offset, layout, index, min_size))
  }
}

// The patches of a host's touched guests would grow to the aim just if one of those guests would.
proof fn patches_tell_a_near_miss(
  guests: [Patch],
  touch: Touch,
  aim: Point,
  layout: Layout,
  host: Size,
  min_size: Length,
) {
  require every patch in guests {
    layout.patches.has(patch) and is_touched_guest(touch, layout, patch.owner, host)
  }

  require every patch in layout.patches {
    if is_touched_guest(touch, layout, patch.owner, host) { guests.has(patch) }
  }

  claim guests.any(patch => would_grow_to(aim, layout, patch, min_size))
    == any guest in 0..layout.targets.size {
      is_touched_guest(touch, layout, guest, host)
        and would_be_enlarged_to(aim, layout, guest, min_size)
    }
}

// If a target shows, any rectangle that holds what's exposed of it holds its parts' bounding box.
proof fn extent_is_smallest(parts: [Rect], aim: Point, layout: Layout, host: Size) {
  require layout.exposes(host, aim)
  require every point: Point { is_in_any(point, parts) == layout.exposes(host, point) }
  claim every outer: Rect {
    if holds_exposed_target(outer, layout, host) { is_within(bounding_box(parts), outer) }
  }

  prove every part in parts {
    part.is_empty()
      or (is_in_any(Point { x: part.left, y: part.top }, parts)
        and is_in_any(Point { x: part.right - 1, y: part.bottom - 1 }, parts))
  }
}
