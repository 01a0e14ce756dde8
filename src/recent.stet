// Lets the target that the last tap chose settle a first try that would open a magnifier.

import ./choice { Choice, Hit, choose, is_aimed_at, is_fair, is_safe, respects_aim }
import ./first_try {
  first_try, hosts_matter, is_aimed_at_middle, is_at_middle, is_favored, keeps_the_rules,
}
import ./geometry { Length, Point, is_inside }
import ./hosts { has_guest, is_host }
import ./layout { Layout }
import ./magnifier { magnify }
import ./scoring { Candidate, candidates, is_corrected, is_touching }
import ./touch { Offset, Touch, aimed, overlaps_any }

// Returns the hit on the recent target that takes the place of `choice`, or none if that stands.
pub fn recent_hit(
  recent: Int,
  choice: Choice,
  layout: Layout,
  touch: Touch,
  offset: Offset,
  min_size: Length,
) -> Hit? {
  proved require first_try(layout, touch, offset, min_size) returns _
  proved require identical(choice, first_try(layout, touch, offset, min_size))
  claim if result is some(hit) { is_sound_hit(hit, recent, touch, offset, layout, min_size) }
  claim if asks_about(recent, choice, layout, touch, min_size)
      and (layout.targets[recent].kind is :ordinary
        or (is_touching(touch, layout, recent)
          and respects_aim(recent, touch, offset, layout)
          and not hosts_matter(touch, offset, layout, min_size))) {
    result is not none
  }

  spec plain = choose(layout, touch, offset, min_size)
  spec settled = settle(recent, plain, layout, touch, offset, min_size)
  claim hosts_matter(touch, offset, layout, min_size) or result == settled
  claim if result is some(hit) and layout.targets[recent].kind is :destructive {
    settled == hit or (plain is :sure(same) and same == hit)
  }

  claim if is_at_middle_of_host(touch, offset, layout, recent, min_size) and settled is not none {
    result is not none or (choice is :sure(hit) and hit.target == recent)
  }

  claim if result is not none and not asks_about(recent, choice, layout, touch, min_size) {
    is_at_middle_of_host(touch, offset, layout, recent, min_size)
      and is_favored(touch, offset, layout, recent, min_size)
      and asks_about(recent, plain, layout, touch, min_size)
  }

  if choice is :sure(hit) and hit.target == recent { return none }

  // Naming hosts mustn't be what gives someone a destructive target, or what costs them a host at
  // its middle (rules 10 and 11 in NOTES.md).
  if settle(recent, choice, layout, touch, offset, min_size) is some(hit) {
    if layout.targets[hit.target].kind is not :destructive { return hit }
  } else if not aims_at_middle_of_host(recent, layout, touch, offset, min_size) {
    return none
  }

  hit_without_hosts(recent, layout, touch, offset, min_size)
}

fn aims_at_middle_of_host(
  recent: Int,
  layout: Layout,
  touch: Touch,
  offset: Offset,
  min_size: Length,
) -> Bool {
  claim result == is_at_middle_of_host(touch, offset, layout, recent, min_size)

  if not layout.bounds.has(touch.center) { return false }
  aim = aimed(touch, offset, layout.bounds).center
  target = layout.target_at(aim) else return false
  target == recent
    and is_at_middle(aim, layout, target, min_size)
    and has_guest(layout.targets, target)
}

// Returns the hit that the recent target would get if no hosts were named.
fn hit_without_hosts(
  recent: Int,
  layout: Layout,
  touch: Touch,
  offset: Offset,
  min_size: Length,
) -> Hit? {
  plain = choose(layout, touch, offset, min_size)
  if plain is :sure(hit) and hit.target == recent { return hit }
  settle(recent, plain, layout, touch, offset, min_size)
}

// Returns a hit on the recent target if `choice` would open a magnifier that lists it.
pub fn settle(
  recent: Int,
  choice: Choice,
  layout: Layout,
  touch: Touch,
  offset: Offset,
  min_size: Length,
) -> Hit? {
  proved require keeps_the_rules(choice, touch, offset, layout, min_size)
  claim if result is some(hit) { is_sound_hit(hit, recent, touch, offset, layout, min_size) }
  claim (result is not none)
    == (asks_about(recent, choice, layout, touch, min_size)
      and (layout.targets[recent].kind is :ordinary
        or (is_touching(touch, layout, recent) and respects_aim(recent, touch, offset, layout))))

  :unsure(contenders) = choice else return none
  listed = try contenders.first_where(contender => contender.target == recent)
  if magnify(contenders, layout.bounds, touch.radius, min_size) is none { return none }
  aim = aimed(touch, offset, layout.bounds)
  if needs_asking(listed.target, layout, touch, aim.center) { return none }
  Hit { target: listed.target, point: best_box(listed, layout, touch, aim, min_size).point }
}

// However recent it is, a destructive target is never chosen if the finger doesn't touch it, or if
// the aim is on another target that could be chosen (rules 4 and 9 in NOTES.md).
fn needs_asking(target: Size, layout: Layout, touch: Touch, aim: Point) -> Bool {
  proved require target < layout.targets.size

  if layout.targets[target].kind is not :destructive { return false }
  if not overlaps_any(touch, layout.exposed_parts(target)) { return true }
  layout.target_at(aim) is some(other)
    and other != target
    and layout.targets[other].kind is not :inert
}

// Contenders come best first, so a target's first is its best box. But one that the aim is on may
// be listed for that alone, while another of its boxes scores better.
fn best_box(
  listed: Candidate,
  layout: Layout,
  touch: Touch,
  aim: Touch,
  min_size: Length,
) -> Candidate {
  proved require layout.exposes(listed.target, listed.point),
    layout.targets[listed.target].kind is not :inert
  proved require is_corrected(listed.point, aim.center, layout, listed.target)
  claim layout.exposes(listed.target, result.point)
  claim is_corrected(result.point, aim.center, layout, listed.target)

  if listed.point != aim.center { return listed }
  boxes = candidates(layout, touch, aim, min_size).filter(box => box.target == listed.target)
  boxes.max_by(box => box.score) else never
}

pub spec fn is_at_middle_of_host(
  touch: Touch,
  offset: Offset,
  layout: Layout,
  index: Int,
  min_size: Int,
) -> Bool {
  is_inside(touch.center, layout.bounds)
    and is_aimed_at_middle(touch, offset, layout, index, min_size)
    and is_host(layout.targets, index)
}

// Whether the choice would open a magnifier that lists the target.
pub spec fn asks_about(
  index: Int,
  choice: Choice,
  layout: Layout,
  touch: Touch,
  min_size: Length,
) -> Bool {
  choice is :unsure(contenders)
    and (every contender in contenders { is_inside(contender.point, layout.bounds) })
    and magnify(contenders, layout.bounds, touch.radius, min_size) is not none
    and any contender in contenders { contender.target == index }
}

// Whether the hit is on the recent target, and keeps the rules that any hit has to.
spec fn is_sound_hit(
  hit: Hit,
  recent: Int,
  touch: Touch,
  offset: Offset,
  layout: Layout,
  min_size: Int,
) -> Bool {
  hit.target == recent
    and is_safe(hit, layout, touch)
    and respects_aim(recent, touch, offset, layout)
    and is_fair(hit, touch, offset, layout, min_size)
}
