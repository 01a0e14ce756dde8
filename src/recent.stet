// Lets the target that the last tap chose settle a first try that would open a magnifier.

import ./choice { Hit, hit_of }
import ./geometry { Length, Point }
import ./layout { Layout }
import ./magnifier { can_magnify }
import ./promises { is_reached_and_corrected }
import ./scoring { Candidate, candidates, is_corrected }
import ./touch { Offset, Touch, undo_offset }

// Returns a hit on the recent target if it's ordinary, and these contenders would open a magnifier
// that lists it.
pub fn settle(
  recent: Int?,
  contenders: [Candidate],
  layout: Layout,
  touch: Touch,
  offset: Offset,
  min_size: Length,
) -> Hit? {
  proved require every contender in contenders {
    layout.is_choosable_at(contender.target, contender.point)
      and is_reached_and_corrected(hit_of(contender), touch, offset, layout, min_size)
  }

  claim if result is some(hit) {
    recent == hit.target
      and layout.is_choosable_at(hit.target, hit.point)
      and is_reached_and_corrected(hit, touch, offset, layout, min_size)
  }

  claim (result is not none)
    == (can_magnify(contenders, layout.bounds) and any contender in contenders {
      recent == contender.target and layout.targets[contender.target].kind is :ordinary
    })

  index = try recent
  listed = try contenders.first_where(contender => contender.target == index)
  if layout.targets[listed.target].kind is :destructive { return none }
  if not can_magnify(contenders, layout.bounds) { return none }
  aim = undo_offset(touch, offset, layout.bounds)
  Hit { target: listed.target, point: best_box(listed, layout, touch, aim, min_size).point }
}

// Contenders come best first, so a target's first is its best box. But one that the aim is on may
// be listed for that alone, while another of its boxes scores better.
fn best_box(
  listed: Candidate,
  layout: Layout,
  touch: Touch,
  aim: Point,
  min_size: Length,
) -> Candidate {
  proved require layout.exposes(listed.target, listed.point),
    layout.targets[listed.target].kind is not :inert
  proved require is_corrected(listed.point, aim, layout, listed.target)
  claim layout.exposes(listed.target, result.point)
  claim is_corrected(result.point, aim, layout, listed.target)

  if not listed.is_under(aim) { return listed }
  all = candidates(layout, touch, aim, listed.target, min_size)
  all.filter(box => box.target == listed.target).max_by(box => box.score) else never
}
