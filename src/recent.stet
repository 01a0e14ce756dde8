// Lets the target that the last tap chose settle a first try that would open a magnifier.

import ./choice { Choice, Hit }
import ./geometry { Length }
import ./layout { Layout }
import ./magnifier { magnify }
import ./scoring { Candidate, candidates }
import ./touch { Offset, Touch, aimed }

// Returns the hit on the recent target that takes the place of `choice`, or none if that stands.
pub fn recent_hit(
  recent: Int,
  choice: Choice,
  layout: Layout,
  touch: Touch,
  offset: Offset,
  min_size: Length,
) -> Hit? {
  :unsure(contenders) = choice else return none
  listed = try contenders.first_where(contender => contender.target == recent)
  if magnify(contenders, layout.bounds, touch.radius, min_size) is none { return none }
  if layout.targets[recent].kind is :destructive { return none }
  aim = aimed(touch, offset, layout.bounds)
  Hit { target: listed.target, point: best_box(listed, layout, touch, aim, min_size).point }
}

// Contenders come best first, so a target's first is its best box. But one that the aim is on may
// be listed for that alone, while another of its boxes scores better.
fn best_box(
  listed: Candidate,
  layout: Layout,
  touch: Touch,
  aim: Touch,
  min_size: Length,
) -> Candidate {
  if listed.point != aim.center { return listed }
  boxes = candidates(layout, touch, aim, min_size).filter(box => box.target == listed.target)
  boxes.max_by(box => box.score) else never
}
