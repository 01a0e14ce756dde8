// Works out which targets sit on which, and has the two rules for hosts, which only a first try
// follows. A target is a guest of the host that it names, and of that one's hosts too.

part proofs/hosts

import ./choice { Choice, best_of, best_stays_best, front_runners, hit_of }
import ./enlarge { would_be_enlarged_to, would_grow_to }
import ./geometry { Length, Point, Rect, bounding_box, is_in_any, is_inside, is_within }
import ./layout { Layout, Patch, is_in_front }
import ./promises { asks_only_in_doubt, is_aimed_at, is_in_doubt, offers_only_what_shows }
import ./scoring {
  Candidate, box_under, candidate_for, candidates, is_behind_panel, is_corrected,
  is_touched_if_pressed, is_touching,
}
import ./target { Target, is_over }
import ./touch { Offset, Touch, aim_of, overlaps_any }

// The first rule: a host that's under the aim gives way if the aim would be in the margin of a
// guest that's touched, and isn't at the host's middle. Returns none if no host gives way.
pub fn choose_near_miss(
  touched: Set<Size>,
  layout: Layout,
  touch: Touch,
  aim: Point,
  under_aim: Size?,
  min_size: Length,
) -> Choice? {
  proved require are_touched_guests(touched, touch, layout), layout.shows(under_aim, aim)
  claim (result is not none)
    == (under_aim is some(index) and is_near_miss(touch, aim, layout, index, min_size))
  claim if result is some(choice) and under_aim is some(index) {
    is_for_guests(choice, touch, layout, index)
  }

  claim if result is some(choice) {
    offers_only_what_shows(choice, layout) and asks_only_in_doubt(choice, layout)
  }

  claim if result is some(:sure(hit)) { is_corrected(hit.point, aim, layout, hit.target) }
  claim if result is some(:unsure(contenders)) {
    every contender in contenders {
      is_corrected(contender.point, aim, layout, contender.target)
        and is_touched_if_pressed(contender, touch, layout)
    }
  }

  if touched.is_empty() { return none }
  host = try under_aim
  guests = patches_on(host, touched, layout)
  proof patches_tell_a_near_miss(guests, touch, aim, layout, host, min_size)
  if not guests.any(patch => would_grow_to(aim, layout, patch, min_size)) { return none }
  if is_kept_by_host(aim, layout, host, min_size) { return none }
  choose_among_guests(host, guests, layout, touch, aim, min_size)
}

// The second rule: if the aim is on an ordinary guest that's touched, its hosts stand aside.
// Returns the candidates that still compete.
pub fn after_hosts_stand_aside(
  take all: List<Candidate>,
  touched: Set<Size>,
  layout: Layout,
  under_aim: Size?,
) -> List<Candidate> {
  proved require if under_aim is some(index) { index < layout.targets.size }
  proved require every candidate in all { candidate.target < layout.targets.size }
  claim if under_aim is some(index)
      and touched.has(index)
      and layout.targets[index].kind is :ordinary {
    every rest in result { not sits_on(layout.targets, index, rest.target) }
  } else {
    identical(result, old all)
  }

  // Nothing is added, and the target under the aim keeps its boxes and any lead.
  claim every rest in result {
    any candidate in old all { identical(candidate, rest) }
  }

  claim every candidate in old all {
    if under_aim == candidate.target {
      any rest in result { identical(candidate, rest) }
    }
  }

  claim if not (old all).is_empty() and under_aim == best_of(old all).target {
    not result.is_empty() and identical(best_of(result), best_of(old all))
  }

  guest = under_aim else return all
  if not touched.has(guest) or layout.targets[guest].kind is not :ordinary { return all }
  all_but_hosts(all, layout, guest)
}

fn all_but_hosts(all: [Candidate], layout: Layout, guest: Size) -> List<Candidate> {
  proved require guest < layout.targets.size
  proved require every candidate in all { candidate.target < layout.targets.size }
  claim every rest in result {
    not sits_on(layout.targets, guest, rest.target)
      and any candidate in all { identical(candidate, rest) }
  }

  claim every candidate in all {
    sits_on(layout.targets, guest, candidate.target)
      or any rest in result { identical(candidate, rest) }
  }

  claim if not all.is_empty() and not sits_on(layout.targets, guest, best_of(all).target) {
    not result.is_empty() and identical(best_of(result), best_of(all))
  }

  proof best_stays_best(all, candidate => not sits_on(layout.targets, guest, candidate.target))
  kept = all.filter(candidate => not is_guest_of(layout.targets, guest, candidate.target))
  prove identical(
    kept,
    all.filter(candidate => not sits_on(layout.targets, guest, candidate.target)),
  )
  kept
}

// Returns the targets that have a host, and that the finger really touches.
pub fn touched_guests(layout: Layout, touch: Touch) -> Set<Size> {
  claim are_touched_guests(result, touch, layout)

  var touched = Set<Size>()
  if not layout.names_hosts { return touched }
  for at, patch in layout.patches {
    invariant every index: Size {
      touched.has(index)
        == (has_host(layout.targets, index) and any i in 0..at {
          layout.patches[i].owner == index and overlaps_any(touch, layout.patches[i].parts)
        })
    }

    if host_of(layout.targets, patch.owner) is not none and overlaps_any(touch, patch.parts) {
      touched.add(patch.owner)
    }
  }

  touched
}

// Returns the patches of the host's own guests among these. A guest competes with all its boxes, as
// any target does.
fn patches_on(host: Size, guests: Set<Size>, layout: Layout) -> List<Patch> {
  proved require host < layout.targets.size
  claim every patch in result {
    layout.patches.has(patch)
      and guests.has(patch.owner)
      and sits_on(layout.targets, patch.owner, host)
  }

  claim every patch in layout.patches {
    if guests.has(patch.owner) and sits_on(layout.targets, patch.owner, host) { result.has(patch) }
  }

  layout.patches.filter(patch => {
    guests.has(patch.owner) and is_guest_of(layout.targets, patch.owner, host)
  })
}

// A host keeps its middle, or a short chip would be swallowed by the margin of its cross.
fn is_kept_by_host(aim: Point, layout: Layout, host: Size, min_size: Length) -> Bool {
  proved require layout.exposes(host, aim)
  claim result == is_near_middle(aim, layout, host, min_size)

  parts = layout.exposed_parts(host)
  extent = bounding_box(parts)
  proof extent_is_smallest(parts, aim, layout, host)
  (aim.x - (extent.left + extent.width() / 2)).abs() <= min_size / 4
    and (aim.y - (extent.top + extent.height() / 2)).abs() <= min_size / 4
}

// Decides among the guests of the host that's under the aim, as if that host were inert.
fn choose_among_guests(
  host: Size,
  guests: [Patch],
  layout: Layout,
  touch: Touch,
  aim: Point,
  min_size: Length,
) -> Choice {
  proved require layout.exposes(host, aim), layout.targets[host].kind is not :inert
  proved require every patch in guests { layout.patches.has(patch) }
  proved require guests.any(patch => would_grow_to(aim, layout, patch, min_size))
  claim result is not :nothing
  claim if result is :sure(hit) {
    is_among(hit.target, hit.point, guests, aim, layout)
      and layout.targets[hit.target].kind is :ordinary
  }

  claim if result is :unsure(contenders) {
    spec last = contenders.size - 1
    last > 0
      and contenders[last].target == host
      and layout.is_choosable_at(host, contenders[last].point)
      and is_touched_if_pressed(contenders[last], touch, layout)
      and is_corrected(contenders[last].point, aim, layout, host)
      and every at in 0..last {
        is_among(contenders[at].target, contenders[at].point, guests, aim, layout)
      }
  }

  runners = front_runners(guest_candidates(host, guests, layout, touch, aim, min_size))
  best = runners.first() else never
  has_rival = runners.any(other => other.target != best.target)
  if not has_rival and layout.targets[best.target].kind is :ordinary { return :sure(hit_of(best)) }

  host_box = box_under(aim, candidates(layout, touch, aim, host, min_size)) else never
  :unsure(runners + [host_box])
}

// Scores these patches as if the host that's under the aim were free space.
fn guest_candidates(
  host: Size,
  guests: [Patch],
  layout: Layout,
  touch: Touch,
  aim: Point,
  min_size: Length,
) -> List<Candidate> {
  proved require layout.exposes(host, aim)
  proved require every patch in guests { layout.patches.has(patch) }
  claim every candidate in result {
    is_among(candidate.target, candidate.point, guests, aim, layout)
      and is_touched_if_pressed(candidate, touch, layout)
  }

  claim every patch in guests {
    if would_grow_to(aim, layout, patch, min_size)
        and not is_behind_panel(aim, layout, patch.owner) {
      not result.is_empty()
    }
  }

  var found = List<Candidate>()
  for at, patch in guests {
    invariant every i in 0..at {
      if would_grow_to(aim, layout, guests[i], min_size)
          and not is_behind_panel(aim, layout, guests[i].owner) {
        not found.is_empty()
      }
    }

    is_enlarged = would_grow_to(aim, layout, patch, min_size)
    found.push(candidate_for(patch, is_enlarged, host, layout, touch, aim) else continue)
  }

  found
}

// Returns the host that a target names, or none if that name is ignored.
pub fn host_of(targets: [Target], guest: Size) -> Size? {
  proved require guest < targets.size
  claim result == if has_host(targets, guest) { targets[guest].host } else { none }

  host = try Size.of(try targets[guest].host)
  if host >= targets.size or not is_in_front(targets, guest, host) { return none }
  if targets[guest].kind is :inert or targets[host].kind is :inert { none } else { host }
}

// Each host is behind its guests, so the search stops once it has passed the one that it's after.
pub fn is_guest_of(targets: [Target], guest: Size, host: Size) -> Bool {
  proved require guest < targets.size, host < targets.size
  claim result == sits_on(targets, guest, host)

  var at = guest
  while is_in_front(targets, at, host) {
    decreases (targets[at].layer - targets[host].layer, at)

    at = host_of(targets, at) else return false
    if at == host { return true }
  }

  false
}

// Whether either rule for hosts applies to this touch.
pub spec fn hosts_matter(touch: Touch, offset: Offset, layout: Layout, min_size: Int) -> Bool {
  any index in 0..layout.targets.size {
    gives_way(touch, offset, layout, index, min_size)
      or is_favored(touch, offset, layout, index, min_size)
  }
}

// Whether the first rule applies to this host.
pub spec fn gives_way(
  touch: Touch,
  offset: Offset,
  layout: Layout,
  host: Int,
  min_size: Int,
) -> Bool {
  is_in_doubt(touch, layout)
    and is_near_miss(touch, aim_of(touch, offset, layout.bounds), layout, host, min_size)
}

// Whether the aim is on the host, away from its middle, and in the would-be margin of a guest that
// the finger touches.
spec fn is_near_miss(touch: Touch, aim: Point, layout: Layout, host: Int, min_size: Int) -> Bool {
  layout.exposes(host, aim)
    and not is_near_middle(aim, layout, host, min_size)
    and any guest in 0..layout.targets.size {
      is_touched_guest(touch, layout, guest, host)
        and would_be_enlarged_to(aim, layout, guest, min_size)
    }
}

// Whether the second rule applies to this guest: the aim is on it, it's ordinary, the finger
// touches it, and it doesn't give way itself.
pub spec fn is_favored(
  touch: Touch,
  offset: Offset,
  layout: Layout,
  guest: Int,
  min_size: Int,
) -> Bool {
  is_in_doubt(touch, layout)
    and is_aimed_at(touch, offset, layout, guest)
    and has_host(layout.targets, guest)
    and layout.targets[guest].kind is :ordinary
    and is_touching(touch, layout, guest)
    and not gives_way(touch, offset, layout, guest, min_size)
}

// Whether the choice is an ordinary guest that's touched, or a question about the host and such
// guests of either kind.
pub spec fn is_for_guests(choice: Choice, touch: Touch, layout: Layout, host: Int) -> Bool {
  match choice {
    :nothing => false
    :sure(hit) => is_touched_guest(touch, layout, hit.target, host)
      and layout.targets[hit.target].kind is :ordinary
    :unsure(contenders) => (any contender in contenders { contender.target == host })
      and every contender in contenders {
        contender.target == host or is_touched_guest(touch, layout, contender.target, host)
      }
  }
}

pub spec fn leaves_out_hosts(choice: Choice, layout: Layout, guest: Int) -> Bool {
  match choice {
    :nothing => false
    :sure(hit) => not sits_on(layout.targets, guest, hit.target)
    :unsure(contenders) => every contender in contenders {
      not sits_on(layout.targets, guest, contender.target)
    }
  }
}

// Whether these are just the targets that have a host, and that the finger touches.
spec fn are_touched_guests(touched: Set<Size>, touch: Touch, layout: Layout) -> Bool {
  every index: Size {
    touched.has(index) == (has_host(layout.targets, index) and is_touching(touch, layout, index))
  }
}

pub spec fn is_touched_guest(touch: Touch, layout: Layout, guest: Int, host: Int) -> Bool {
  sits_on(layout.targets, guest, host) and is_touching(touch, layout, guest)
}

// Whether the point is within a quarter of the minimum size of the middle of the smallest rectangle
// that holds all that's exposed of the target.
pub spec fn is_near_middle(point: Point, layout: Layout, index: Int, min_size: Int) -> Bool {
  any extent: Rect {
    holds_exposed_target(extent, layout, index)
      and (every outer: Rect {
        if holds_exposed_target(outer, layout, index) { is_within(extent, outer) }
      })
      and -min_size <= 4 * (point.x - extent.left - (extent.right - extent.left) / 2) <= min_size
      and -min_size <= 4 * (point.y - extent.top - (extent.bottom - extent.top) / 2) <= min_size
  }
}

spec fn holds_exposed_target(rect: Rect, layout: Layout, index: Int) -> Bool {
  every point: Point {
    if layout.exposes(index, point) { is_inside(point, rect) }
  }
}

// Whether the target has one of these patches, and the point is a corrected point of it.
spec fn is_among(target: Int, point: Point, patches: [Patch], aim: Point, layout: Layout) -> Bool {
  layout.exposes(target, point)
    and is_corrected(point, aim, layout, target)
    and any patch in patches { patch.owner == target }
}

// Whether the target gives a name that isn't ignored.
pub spec fn has_host(targets: [Target], guest: Int) -> Bool {
  0 <= guest < targets.size
    and targets[guest].host is some(host)
    and is_over(targets, guest, host)
    and targets[guest].kind is not :inert
    and targets[host].kind is not :inert
}

// Whether a chain of such names leads from the guest to the host.
pub spec fn sits_on(targets: [Target], guest: Int, host: Int) -> Bool {
  claim if result {
    has_host(targets, guest) and is_over(targets, guest, host) and targets[host].kind is not :inert
  }

  decreases (height_of(targets, guest), max(guest, 0))

  has_host(targets, guest)
    and targets[guest].host is some(named)
    and (named == host or sits_on(targets, named, host))
}

// How far above the lowest possible layer a target is, which shows that every chain ends.
spec fn height_of(targets: [Target], index: Int) -> Int {
  if 0 <= index < targets.size { targets[index].layer - Int.min_value() } else { 0 }
}
