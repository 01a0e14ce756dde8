// Decides a touch on the unmagnified screen, which is the only place where hosts matter.

import ./choice { Choice, choose, decide, enclosing_target }
import ./geometry { Length }
import ./hosts { host_of, is_guest_of }
import ./layout { Layout }
import ./scoring { candidates }
import ./touch { Offset, Touch, aimed, overlaps_any }

pub fn first_try(layout: Layout, touch: Touch, offset: Offset, min_size: Length) -> Choice {
  choice_by_hosts(layout, touch, offset, min_size) else choose(layout, touch, offset, min_size)
}

// Returns none if hosts make no difference to this touch.
fn choice_by_hosts(layout: Layout, touch: Touch, offset: Offset, min_size: Length) -> Choice? {
  touched = touched_guests(layout, touch)
  if touched.is_empty() or not layout.bounds.has(touch.center) { return none }
  if enclosing_target(layout, touch) is not none { return none }
  aim = aimed(touch, offset, layout.bounds)
  under_aim = try layout.target_at(aim.center)
  if not touched.has(under_aim) or layout.targets[under_aim].kind is not :ordinary { return none }
  competing = candidates(layout, touch, aim, min_size)
    .filter(candidate => not is_guest_of(layout.targets, under_aim, candidate.target))
  decide(competing, layout, aim.center)
}

// Returns the targets that have a host, and that the finger really touches.
fn touched_guests(layout: Layout, touch: Touch) -> Set<Size> {
  var touched = Set<Size>()
  for patch in layout.patches {
    if host_of(layout.targets, patch.owner) is not none and overlaps_any(touch, patch.parts) {
      touched.add(patch.owner)
    }
  }

  touched
}
