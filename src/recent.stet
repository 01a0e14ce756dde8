// Lets the target that the last tap chose settle a first try that would open a magnifier.

import ./choice { Choice, Hit, choose }
import ./first_try { is_at_middle }
import ./geometry { Length, Point }
import ./hosts { has_guest }
import ./layout { Layout }
import ./magnifier { magnify }
import ./scoring { Candidate, candidates }
import ./touch { Offset, Touch, aimed, overlaps_any }

// Returns the hit on the recent target that takes the place of `choice`, or none if that stands.
pub fn recent_hit(
  recent: Int,
  choice: Choice,
  layout: Layout,
  touch: Touch,
  offset: Offset,
  min_size: Length,
) -> Hit? {
  if choice is :sure(hit) and hit.target == recent { return none }

  // Naming hosts mustn't be what gives someone a destructive target, or what costs them a host at
  // its middle (rules 10 and 11 in NOTES.md).
  if settle(recent, choice, layout, touch, offset, min_size) is some(hit) {
    if layout.targets[hit.target].kind is not :destructive { return hit }
  } else if not aims_at_middle_of_host(recent, layout, touch, offset, min_size) {
    return none
  }

  hit_without_hosts(recent, layout, touch, offset, min_size)
}

fn aims_at_middle_of_host(
  recent: Int,
  layout: Layout,
  touch: Touch,
  offset: Offset,
  min_size: Length,
) -> Bool {
  if not layout.names_hosts or not layout.bounds.has(touch.center) { return false }
  aim = aimed(touch, offset, layout.bounds).center
  target = layout.target_at(aim) else return false
  target == recent
    and is_at_middle(aim, layout, target, min_size)
    and has_guest(layout.targets, target)
}

// Returns the hit that the recent target would get if no hosts were named.
fn hit_without_hosts(
  recent: Int,
  layout: Layout,
  touch: Touch,
  offset: Offset,
  min_size: Length,
) -> Hit? {
  plain = choose(layout, touch, offset, min_size)
  if plain is :sure(hit) and hit.target == recent { return hit }
  settle(recent, plain, layout, touch, offset, min_size)
}

// Returns a hit on the recent target if `choice` would open a magnifier that lists it.
fn settle(
  recent: Int,
  choice: Choice,
  layout: Layout,
  touch: Touch,
  offset: Offset,
  min_size: Length,
) -> Hit? {
  :unsure(contenders) = choice else return none
  listed = try contenders.first_where(contender => contender.target == recent)
  if magnify(contenders, layout.bounds, touch.radius, min_size) is none { return none }
  aim = aimed(touch, offset, layout.bounds)
  if needs_asking(listed.target, layout, touch, aim.center) { return none }
  Hit { target: listed.target, point: best_box(listed, layout, touch, aim, min_size).point }
}

// However recent it is, a destructive target is never chosen if the finger doesn't touch it, or if
// the aim is on another target that could be chosen (rules 4 and 9 in NOTES.md).
fn needs_asking(target: Size, layout: Layout, touch: Touch, aim: Point) -> Bool {
  if layout.targets[target].kind is not :destructive { return false }
  if not overlaps_any(touch, layout.exposed_parts(target)) { return true }
  layout.target_at(aim) is some(other)
    and other != target
    and layout.targets[other].kind is not :inert
}

// Contenders come best first, so a target's first is its best box. But one that the aim is on may
// be listed for that alone, while another of its boxes scores better.
fn best_box(
  listed: Candidate,
  layout: Layout,
  touch: Touch,
  aim: Touch,
  min_size: Length,
) -> Candidate {
  if listed.point != aim.center { return listed }
  boxes = candidates(layout, touch, aim, min_size).filter(box => box.target == listed.target)
  boxes.max_by(box => box.score) else never
}
