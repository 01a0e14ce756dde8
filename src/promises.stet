// What a first or a second try promises, in the terms that the claims use. Nothing here runs. The
// rules' numbers are those in NOTES.md.

import ./choice { Choice, Hit }
import ./geometry { Point, is_inside }
import ./layout { Layout }
import ./scoring { is_behind_panel, is_corrected, is_in_reach, is_touched_if_pressed, is_touching }
import ./touch { Offset, Touch, aim_of, is_in_contact }

// Rule 1: a hit is on an exposed part of a target that isn't inert, and so is each contender.
pub spec fn offers_only_what_shows(choice: Choice, layout: Layout) -> Bool {
  match choice {
    :nothing => true
    :sure(hit) => layout.is_choosable_at(hit.target, hit.point)
    :unsure(contenders) => every contender in contenders {
      layout.is_choosable_at(contender.target, contender.point)
    }
  }
}

// Rule 2: a finger that's wholly on a target gets it.
pub spec fn picks_enclosing_target(choice: Choice, touch: Touch, layout: Layout) -> Bool {
  every index in 0..layout.targets.size {
    if is_wholly_on(touch, layout, index) { choice is :sure(hit) and hit.target == index }
  }
}

// Rule 3: a first try mustn't return a destructive target unless the finger is wholly on it, or
// touches it with the aim on it. That implies the next two, which are for a second try.
pub spec fn is_deliberate(index: Int, touch: Touch, offset: Offset, layout: Layout) -> Bool {
  0 <= index < layout.targets.size
    and if layout.targets[index].kind is :destructive {
      is_wholly_on(touch, layout, index)
        or (is_touching(touch, layout, index) and is_aimed_at(touch, offset, layout, index))
    }
}

// Part of rule 4: a destructive target mustn't be returned through its margin or the offset alone.
pub spec fn is_touched_if_destructive(index: Int, touch: Touch, layout: Layout) -> Bool {
  0 <= index < layout.targets.size
    and if layout.targets[index].kind is :destructive { is_touching(touch, layout, index) }
}

// Part of rule 4: a destructive target mustn't be returned while the aim is on another target that
// could be chosen, unless the finger is wholly on it.
pub spec fn respects_aim(index: Int, touch: Touch, offset: Offset, layout: Layout) -> Bool {
  0 <= index < layout.targets.size
    and if layout.targets[index].kind is :destructive and not is_wholly_on(touch, layout, index) {
      every other in 0..layout.targets.size {
        if is_aimed_at(touch, offset, layout, other) { other == index }
      }
    }
}

// A hit is in reach and has a corrected point, and so does each contender.
pub spec fn offers_only_what_is_reached(
  choice: Choice,
  touch: Touch,
  offset: Offset,
  layout: Layout,
  min_size: Int,
) -> Bool {
  match choice {
    :nothing => true
    :sure(hit) => is_reached_and_corrected(hit, touch, offset, layout, min_size)
    :unsure(contenders) => every contender in contenders {
      spec hit = Hit { target: contender.target, point: contender.point }
      is_reached_and_corrected(hit, touch, offset, layout, min_size)
        and is_touched_if_pressed(contender, touch, layout)
    }
  }
}

// An ordinary target wins if nothing else is in reach, unless the aim is on a panel in front of it.
pub spec fn picks_lone_target(
  choice: Choice,
  touch: Touch,
  offset: Offset,
  layout: Layout,
  min_size: Int,
) -> Bool {
  every index in 0..layout.targets.size {
    if reaches_only(touch, offset, layout, index, min_size) {
      choice is :sure(hit) and hit.target == index
    }
  }
}

// It takes two targets to make a question, or else a destructive one.
pub spec fn asks_only_in_doubt(choice: Choice, layout: Layout) -> Bool {
  require offers_only_what_shows(choice, layout)

  if choice is :unsure(contenders) {
    any contender in contenders {
      contender.target != contenders[0].target
        or layout.targets[contender.target].kind is :destructive
    }
  }
}

// If a destructive target leads the contenders, the one that was aimed at is among them.
pub spec fn offers_aimed_target(
  choice: Choice,
  touch: Touch,
  offset: Offset,
  layout: Layout,
) -> Bool {
  require offers_only_what_shows(choice, layout), asks_only_in_doubt(choice, layout)

  if choice is :unsure(contenders) and layout.targets[contenders[0].target].kind is :destructive {
    every index in 0..layout.targets.size {
      if is_aimed_at(touch, offset, layout, index) {
        any contender in contenders { contender.target == index }
      }
    }
  }
}

// Whether the aim is on an exposed part of the target, which isn't inert.
pub spec fn is_aimed_at(touch: Touch, offset: Offset, layout: Layout, index: Int) -> Bool {
  layout.exposes(index, aim_of(touch, offset, layout.bounds))
    and layout.targets[index].kind is not :inert
}

// Whether the touch is centered on the screen, and all of its contact with the screen is on exposed
// parts of one target, which isn't inert.
pub spec fn is_wholly_on(touch: Touch, layout: Layout, index: Int) -> Bool {
  0 <= index < layout.targets.size
    and layout.targets[index].kind is not :inert
    and is_inside(touch.center, layout.bounds)
    and every point: Point {
      if is_in_contact(point, touch) and is_inside(point, layout.bounds) {
        layout.exposes(index, point)
      }
    }
}

// Whether the touch is centered on the screen, and isn't wholly on one target.
pub spec fn is_in_doubt(touch: Touch, layout: Layout) -> Bool {
  is_inside(touch.center, layout.bounds)
    and every index in 0..layout.targets.size { not is_wholly_on(touch, layout, index) }
}

// Whether the target is in reach, and the point is as close to the aim as its box allows.
pub spec fn is_reached_and_corrected(
  hit: Hit,
  touch: Touch,
  offset: Offset,
  layout: Layout,
  min_size: Int,
) -> Bool {
  reaches(touch, offset, layout, hit.target, min_size)
    and is_corrected(hit.point, aim_of(touch, offset, layout.bounds), layout, hit.target)
}

// Whether the touch is centered on the screen, and has the target in reach.
pub spec fn reaches(
  touch: Touch,
  offset: Offset,
  layout: Layout,
  index: Int,
  min_size: Int,
) -> Bool {
  is_inside(touch.center, layout.bounds)
    and is_in_reach(touch, aim_of(touch, offset, layout.bounds), layout, index, min_size)
}

// Whether an ordinary target is the only one in reach, and the aim isn't on a panel in front of it.
pub spec fn reaches_only(
  touch: Touch,
  offset: Offset,
  layout: Layout,
  index: Int,
  min_size: Int,
) -> Bool {
  reaches(touch, offset, layout, index, min_size)
    and layout.targets[index].kind is :ordinary
    and not is_behind_panel(aim_of(touch, offset, layout.bounds), layout, index)
    and every other in 0..layout.targets.size {
      if other != index { not reaches(touch, offset, layout, other, min_size) }
    }
}
