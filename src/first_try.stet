// Decides a touch on the unmagnified screen, which is the only place where hosts matter.

import ./choice {
  Choice, Hit, best_of, best_stays_best, choose, decide, enclosing_target, front_runners,
}
import ./enlarge { would_be_enlarged_to, would_grow_to }
import ./geometry { Length, Point, Rect, bounding_box, is_in_any, is_inside, is_within }
import ./hosts { has_host, host_of, is_guest_of, sits_on }
import ./layout { Layout, Patch }
import ./promises {
  asks_only_in_doubt, is_aimed_at, is_deliberate, is_wholly_on, offers_aimed_target,
  offers_only_what_is_reached, offers_only_what_shows, picks_enclosing_target, picks_lone_target,
  reaches,
}
import ./scoring {
  Candidate, box_under, candidate_for, candidates, is_behind_panel, is_corrected,
  is_touched_if_pressed, is_touching,
}
import ./touch { Offset, Touch, aim_of, overlaps_any, undo_offset }

pub fn first_try(layout: Layout, touch: Touch, offset: Offset, min_size: Length) -> Choice {
  claim offers_only_what_shows(result, layout)
  claim picks_enclosing_target(result, touch, layout)
  claim offers_only_what_is_reached(result, touch, offset, layout, min_size)
  claim picks_lone_target(result, touch, offset, layout, min_size)
  claim asks_only_in_doubt(result, layout)
  claim offers_aimed_target(result, touch, offset, layout)
  claim if result is :sure(hit) { is_deliberate(hit.target, touch, offset, layout) }
  claim every host in 0..layout.targets.size {
    if gives_way(touch, offset, layout, host, min_size) {
      is_for_guests(result, touch, layout, host)
    }
  }

  claim every guest in 0..layout.targets.size {
    if is_favored(touch, offset, layout, guest, min_size) {
      leaves_out_hosts(result, layout, guest)
    }
  }

  spec plain = plain_try(layout, touch, offset, min_size)
  claim hosts_matter(touch, offset, layout, min_size) or identical(result, plain)
  claim if result is :sure(hit) and layout.targets[hit.target].kind is :destructive {
    identical(result, plain)
  }

  claim if choose(layout, touch, offset, min_size) returns before {
    if before is :sure(hit)
        and is_aimed_at(touch, offset, layout, hit.target)
        and is_near_middle(aim_of(touch, offset, layout.bounds), layout, hit.target, min_size) {
      result is :sure(same) and same == hit
    }
  }

  choice_by_hosts(layout, touch, offset, min_size) else plain_try(layout, touch, offset, min_size)
}

// Decides a first try as if no hosts were named. It differs from `choose`, which also serves a
// second try, in asking about a destructive winner that wasn't aimed at.
pub fn plain_try(layout: Layout, touch: Touch, offset: Offset, min_size: Length) -> Choice {
  claim offers_only_what_shows(result, layout)
  claim picks_enclosing_target(result, touch, layout)
  claim offers_only_what_is_reached(result, touch, offset, layout, min_size)
  claim picks_lone_target(result, touch, offset, layout, min_size)
  claim asks_only_in_doubt(result, layout)
  claim offers_aimed_target(result, touch, offset, layout)
  claim if result is :sure(hit) { is_deliberate(hit.target, touch, offset, layout) }

  spec scored = choose(layout, touch, offset, min_size)
  claim if scored is :sure(hit) and not is_deliberate(hit.target, touch, offset, layout) {
    result is :unsure(contenders) and contenders.size == 1 and contenders[0].target == hit.target
  } else {
    identical(result, scored)
  }

  choice = choose(layout, touch, offset, min_size)
  :sure(winner) = choice else return choice
  if layout.targets[winner.target].kind is not :destructive { return choice }
  aim = undo_offset(touch, offset, layout.bounds)
  if layout.target_at(aim) == winner.target or enclosing_target(layout, touch) is not none {
    return choice
  }

  // Only its best box is asked about, since its others may be too far away to magnify.
  best = front_runners(candidates(layout, touch, aim, layout.target_at(aim), min_size)).first()
    else never
  :unsure([best])
}

// Returns none if hosts make no difference to this touch.
fn choice_by_hosts(layout: Layout, touch: Touch, offset: Offset, min_size: Length) -> Choice? {
  claim if result is some(choice) {
    offers_only_what_shows(choice, layout)
      and picks_enclosing_target(choice, touch, layout)
      and offers_only_what_is_reached(choice, touch, offset, layout, min_size)
      and picks_lone_target(choice, touch, offset, layout, min_size)
      and asks_only_in_doubt(choice, layout)
      and offers_aimed_target(choice, touch, offset, layout)
  }

  claim (result is not none) == hosts_matter(touch, offset, layout, min_size)
  claim if result is some(choice) {
    every index in 0..layout.targets.size {
      (if gives_way(touch, offset, layout, index, min_size) {
        is_for_guests(choice, touch, layout, index)
      })
        and if is_favored(touch, offset, layout, index, min_size) {
          leaves_out_hosts(choice, layout, index)
        }
    }
  }

  claim if result is some(:sure(hit)) { layout.targets[hit.target].kind is :ordinary }
  claim if result is some(choice)
      and choose(layout, touch, offset, min_size) is :sure(hit)
      and is_aimed_at(touch, offset, layout, hit.target)
      and is_near_middle(aim_of(touch, offset, layout.bounds), layout, hit.target, min_size) {
    choice is :sure(same) and same == hit
  }

  if not layout.names_hosts or not layout.bounds.has(touch.center) { return none }
  touched = touched_guests(layout, touch)
  if touched.is_empty() or enclosing_target(layout, touch) is not none { return none }
  aim = undo_offset(touch, offset, layout.bounds)
  under_aim = try layout.target_at(aim)
  prove every index in 0..layout.targets.size {
    not is_wholly_on(touch, layout, index) and if layout.exposes(index, aim) { index == under_aim }
  }

  guests = patches_on(under_aim, touched, layout)
  is_near_miss = guests.any(patch => would_grow_to(aim, layout, patch, min_size))
  prove every patch in guests { is_touched_guest(touch, layout, patch.owner, under_aim) }
  prove is_near_miss == any guest in 0..layout.targets.size {
    is_touched_guest(touch, layout, guest, under_aim)
      and would_be_enlarged_to(aim, layout, guest, min_size)
  }

  if is_near_miss and not is_kept_by_host(aim, layout, under_aim, min_size) {
    prove reaches(touch, offset, layout, under_aim, min_size)
    prove every patch in guests {
      patch.owner != under_aim and reaches(touch, offset, layout, patch.owner, min_size)
    }

    return choose_among_guests(under_aim, guests, layout, touch, aim, min_size)
  }

  // If the aim is on an ordinary guest that's touched, its hosts stand aside.
  if not touched.has(under_aim) or layout.targets[under_aim].kind is not :ordinary { return none }
  competing = all_but_hosts(candidates(layout, touch, aim, under_aim, min_size), layout, under_aim)
  prove reaches(touch, offset, layout, under_aim, min_size)
  prove any candidate in competing { candidate.point == aim and candidate.target == under_aim }

  decide(competing, layout, aim)
}

fn all_but_hosts(all: [Candidate], layout: Layout, guest: Size) -> List<Candidate> {
  proved require guest < layout.targets.size
  proved require every candidate in all { candidate.target < layout.targets.size }
  claim every rest in result {
    not sits_on(layout.targets, guest, rest.target)
      and any candidate in all { identical(candidate, rest) }
  }

  claim every candidate in all {
    sits_on(layout.targets, guest, candidate.target)
      or any rest in result { identical(candidate, rest) }
  }

  claim if not all.is_empty() and not sits_on(layout.targets, guest, best_of(all).target) {
    not result.is_empty() and identical(best_of(result), best_of(all))
  }

  proof best_stays_best(all, candidate => not sits_on(layout.targets, guest, candidate.target))
  kept = all.filter(candidate => not is_guest_of(layout.targets, guest, candidate.target))
  prove identical(
    kept,
    all.filter(candidate => not sits_on(layout.targets, guest, candidate.target)),
  )
  kept
}

// Returns the targets that have a host, and that the finger really touches.
fn touched_guests(layout: Layout, touch: Touch) -> Set<Size> {
  claim every index: Size {
    result.has(index) == (has_host(layout.targets, index) and is_touching(touch, layout, index))
  }

  var touched = Set<Size>()
  for at, patch in layout.patches {
    invariant every index: Size {
      touched.has(index)
        == (has_host(layout.targets, index) and any i in 0..at {
          layout.patches[i].owner == index and overlaps_any(touch, layout.patches[i].parts)
        })
    }

    if host_of(layout.targets, patch.owner) is not none and overlaps_any(touch, patch.parts) {
      touched.add(patch.owner)
    }
  }

  touched
}

// Returns the patches of the host's own guests among these. A guest competes with all its boxes, as
// any target does.
fn patches_on(host: Size, guests: Set<Size>, layout: Layout) -> List<Patch> {
  proved require host < layout.targets.size
  claim every patch in result {
    layout.patches.has(patch)
      and guests.has(patch.owner)
      and sits_on(layout.targets, patch.owner, host)
  }

  claim every patch in layout.patches {
    if guests.has(patch.owner) and sits_on(layout.targets, patch.owner, host) { result.has(patch) }
  }

  layout.patches.filter(patch => {
    guests.has(patch.owner) and is_guest_of(layout.targets, patch.owner, host)
  })
}

// A host keeps its middle, or a short chip would be swallowed by the margin of its cross.
fn is_kept_by_host(aim: Point, layout: Layout, host: Size, min_size: Length) -> Bool {
  proved require layout.exposes(host, aim)
  claim result == is_near_middle(aim, layout, host, min_size)

  parts = layout.exposed_parts(host)
  extent = bounding_box(parts)
  prove is_in_any(aim, parts)
  prove every part in parts {
    part.is_empty()
      or (is_in_any(Point { x: part.left, y: part.top }, parts)
        and is_in_any(Point { x: part.right - 1, y: part.bottom - 1 }, parts))
  }

  prove every outer: Rect {
    if holds_exposed_target(outer, layout, host) { is_within(extent, outer) }
  }

  (aim.x - (extent.left + extent.width() / 2)).abs() <= min_size / 4
    and (aim.y - (extent.top + extent.height() / 2)).abs() <= min_size / 4
}

// Decides among the guests of the host that's under the aim, as if that host were inert.
fn choose_among_guests(
  host: Size,
  guests: [Patch],
  layout: Layout,
  touch: Touch,
  aim: Point,
  min_size: Length,
) -> Choice {
  proved require layout.exposes(host, aim), layout.targets[host].kind is not :inert
  proved require every patch in guests { layout.patches.has(patch) }
  proved require guests.any(patch => would_grow_to(aim, layout, patch, min_size))
  claim result is not :nothing
  claim if result is :sure(hit) {
    is_among(hit.target, hit.point, guests, aim, layout)
      and layout.targets[hit.target].kind is :ordinary
  }

  claim if result is :unsure(contenders) {
    spec last = contenders.size - 1
    last > 0
      and contenders[last].target == host
      and layout.is_choosable_at(host, contenders[last].point)
      and is_touched_if_pressed(contenders[last], touch, layout)
      and is_corrected(contenders[last].point, aim, layout, host)
      and every at in 0..last {
        is_among(contenders[at].target, contenders[at].point, guests, aim, layout)
      }
  }

  runners = front_runners(guest_candidates(host, guests, layout, touch, aim, min_size))
  best = runners.first() else never
  has_rival = runners.any(other => other.target != best.target)
  if not has_rival and layout.targets[best.target].kind is :ordinary {
    return :sure(Hit { target: best.target, point: best.point })
  }

  host_box = box_under(aim, candidates(layout, touch, aim, host, min_size)) else never
  :unsure(runners + [host_box])
}

// Scores these patches as if the host that's under the aim were free space.
fn guest_candidates(
  host: Size,
  guests: [Patch],
  layout: Layout,
  touch: Touch,
  aim: Point,
  min_size: Length,
) -> List<Candidate> {
  proved require layout.exposes(host, aim)
  proved require every patch in guests { layout.patches.has(patch) }
  claim every candidate in result {
    is_among(candidate.target, candidate.point, guests, aim, layout)
      and if candidate.is_pressed { is_touching(touch, layout, candidate.target) }
  }

  claim every patch in guests {
    if would_grow_to(aim, layout, patch, min_size)
        and not is_behind_panel(aim, layout, patch.owner) {
      not result.is_empty()
    }
  }

  var found = List<Candidate>()
  for at, patch in guests {
    invariant every i in 0..at {
      if would_grow_to(aim, layout, guests[i], min_size)
          and not is_behind_panel(aim, layout, guests[i].owner) {
        not found.is_empty()
      }
    }

    is_enlarged = would_grow_to(aim, layout, patch, min_size)
    found.push(candidate_for(patch, is_enlarged, host, layout, touch, aim) else continue)
  }

  found
}

// Whether the target has one of these patches, and the point is a corrected point of it.
spec fn is_among(target: Int, point: Point, patches: [Patch], aim: Point, layout: Layout) -> Bool {
  layout.exposes(target, point)
    and is_corrected(point, aim, layout, target)
    and any patch in patches { patch.owner == target }
}

// Whether either rule for hosts applies to this touch.
pub spec fn hosts_matter(touch: Touch, offset: Offset, layout: Layout, min_size: Int) -> Bool {
  any index in 0..layout.targets.size {
    gives_way(touch, offset, layout, index, min_size)
      or is_favored(touch, offset, layout, index, min_size)
  }
}

// Whether the aim is on the host, away from its middle, and in the would-be margin of a guest that
// the finger touches.
pub spec fn gives_way(
  touch: Touch,
  offset: Offset,
  layout: Layout,
  host: Int,
  min_size: Int,
) -> Bool {
  aim = aim_of(touch, offset, layout.bounds)
  is_in_doubt(touch, layout)
    and layout.exposes(host, aim)
    and not is_near_middle(aim, layout, host, min_size)
    and any guest in 0..layout.targets.size {
      is_touched_guest(touch, layout, guest, host)
        and would_be_enlarged_to(aim, layout, guest, min_size)
    }
}

// Whether the aim is on an ordinary guest that the finger touches, and that doesn't give way
// itself.
pub spec fn is_favored(
  touch: Touch,
  offset: Offset,
  layout: Layout,
  guest: Int,
  min_size: Int,
) -> Bool {
  is_in_doubt(touch, layout)
    and is_aimed_at(touch, offset, layout, guest)
    and has_host(layout.targets, guest)
    and layout.targets[guest].kind is :ordinary
    and is_touching(touch, layout, guest)
    and not gives_way(touch, offset, layout, guest, min_size)
}

// Whether the touch is centered on the screen, and isn't wholly on one target.
spec fn is_in_doubt(touch: Touch, layout: Layout) -> Bool {
  is_inside(touch.center, layout.bounds)
    and every index in 0..layout.targets.size { not is_wholly_on(touch, layout, index) }
}

pub spec fn is_touched_guest(touch: Touch, layout: Layout, guest: Int, host: Int) -> Bool {
  sits_on(layout.targets, guest, host) and is_touching(touch, layout, guest)
}

// Whether the choice is an ordinary guest that's touched, or a question about the host and such
// guests of either kind.
spec fn is_for_guests(choice: Choice, touch: Touch, layout: Layout, host: Int) -> Bool {
  match choice {
    :nothing => false
    :sure(hit) => is_touched_guest(touch, layout, hit.target, host)
      and layout.targets[hit.target].kind is :ordinary
    :unsure(contenders) => (any contender in contenders { contender.target == host })
      and every contender in contenders {
        contender.target == host or is_touched_guest(touch, layout, contender.target, host)
      }
  }
}

spec fn leaves_out_hosts(choice: Choice, layout: Layout, guest: Int) -> Bool {
  match choice {
    :nothing => false
    :sure(hit) => not sits_on(layout.targets, guest, hit.target)
    :unsure(contenders) => every contender in contenders {
      not sits_on(layout.targets, guest, contender.target)
    }
  }
}

// Whether the point is within a quarter of the minimum size of the middle of the smallest rectangle
// that holds all that's exposed of the target.
pub spec fn is_near_middle(point: Point, layout: Layout, index: Int, min_size: Int) -> Bool {
  any extent: Rect {
    holds_exposed_target(extent, layout, index)
      and (every outer: Rect {
        if holds_exposed_target(outer, layout, index) { is_within(extent, outer) }
      })
      and -min_size <= 4 * (point.x - extent.left - (extent.right - extent.left) / 2) <= min_size
      and -min_size <= 4 * (point.y - extent.top - (extent.bottom - extent.top) / 2) <= min_size
  }
}

spec fn holds_exposed_target(rect: Rect, layout: Layout, index: Int) -> Bool {
  every point: Point {
    if layout.exposes(index, point) { is_inside(point, rect) }
  }
}
