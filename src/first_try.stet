// Decides a touch on the unmagnified screen, which is the only place where hosts matter.

import ./choice { Choice, Hit, choose, decide, enclosing_target, front_runners }
import ./enlarge { would_grow_to }
import ./geometry { Length, Point, bounding_box }
import ./hosts { host_of, is_guest_of }
import ./layout { Layout, Patch }
import ./scoring { candidate_for, candidates }
import ./touch { Offset, Touch, aimed, overlaps_any }

pub fn first_try(layout: Layout, touch: Touch, offset: Offset, min_size: Length) -> Choice {
  choice_by_hosts(layout, touch, offset, min_size) else choose(layout, touch, offset, min_size)
}

// Returns none if hosts make no difference to this touch.
fn choice_by_hosts(layout: Layout, touch: Touch, offset: Offset, min_size: Length) -> Choice? {
  if not layout.names_hosts or not layout.bounds.has(touch.center) { return none }
  touched = touched_guests(layout, touch)
  if touched.is_empty() or enclosing_target(layout, touch) is not none { return none }
  aim = aimed(touch, offset, layout.bounds)
  under_aim = try layout.target_at(aim.center)

  // A guest that's touched competes with all its boxes, as any target does.
  guests = layout.patches.filter(patch => {
    touched.has(patch.owner) and is_guest_of(layout.targets, patch.owner, under_aim)
  })

  if guests.any(patch => would_grow_to(aim.center, layout, patch, min_size))
      and not is_at_middle(aim.center, layout, under_aim, min_size) {
    return give_way(guests, layout, touch, aim, min_size)
  }

  if not touched.has(under_aim) or layout.targets[under_aim].kind is not :ordinary { return none }
  competing = candidates(layout, touch, aim, min_size)
    .filter(candidate => not is_guest_of(layout.targets, under_aim, candidate.target))
  decide(competing, layout, aim.center)
}

// Returns the targets that have a host, and that the finger really touches.
fn touched_guests(layout: Layout, touch: Touch) -> Set<Size> {
  var touched = Set<Size>()
  for patch in layout.patches {
    if host_of(layout.targets, patch.owner) is not none and overlaps_any(touch, patch.parts) {
      touched.add(patch.owner)
    }
  }

  touched
}

// A host keeps its middle, or a short chip would be swallowed by the margin of its cross.
fn is_at_middle(aim: Point, layout: Layout, host: Size, min_size: Length) -> Bool {
  extent = bounding_box(layout.exposed_parts(host))
  (aim.x - (extent.left + extent.width() / 2)).abs() <= min_size / 4
    and (aim.y - (extent.top + extent.height() / 2)).abs() <= min_size / 4
}

// Decides among the guests of the host that's under the aim, as if that host were inert.
fn give_way(guests: [Patch], layout: Layout, touch: Touch, aim: Touch, min_size: Length) -> Choice {
  runners = front_runners(guests.filter_map(patch => {
    candidate_for(patch, would_grow_to(aim.center, layout, patch, min_size), layout, touch, aim)
  }))

  best = runners.first() else never
  has_rival = runners.any(other => other.target != best.target)
  if not has_rival and layout.targets[best.target].kind is :ordinary {
    return :sure(Hit { target: best.target, point: best.point })
  }

  all = candidates(layout, touch, aim, min_size)
  host = all.first_where(candidate => candidate.point == aim.center) else never
  :unsure(runners + [host])
}
