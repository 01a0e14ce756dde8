// What the caller says is on the screen, and what it means for a point of it to be exposed.

import ./geometry { Point, Rect, is_in_any, is_inside }

// An inert target, such as a dialog's panel or a backdrop, hides what's under it and is never
// chosen. A destructive one is chosen only if the finger really touches it, and on a first try,
// only if the aim is on it too, or the finger is wholly on it.
pub type Kind = ordinary | destructive | inert

// Most targets have one box, and a link that wraps has one for each line. A higher layer covers a
// lower one, and within a layer, a later target covers an earlier one. Nothing of the target shows
// outside its clip, if it has one. `host` is the position in the list of the target that it sits
// on, as a star does on a row.
pub data Target {
  boxes: List<Rect>,
  layer: Int = 0,
  clip: Rect? = none,
  kind: Kind = :ordinary,
  host: Int? = none,
}

// The claims are written in terms of the definitions below, which share nothing with the code.

// Whether the target would show at this point if nothing covered it.
pub spec fn is_drawn_at(point: Point, target: Target) -> Bool {
  is_in_any(point, target.boxes) and if target.clip is some(clip) { is_inside(point, clip) }
}

pub spec fn is_over(targets: [Target], upper: Int, lower: Int) -> Bool {
  0 <= upper < targets.size
    and 0 <= lower < targets.size
    and (targets[upper].layer > targets[lower].layer
      or (targets[upper].layer == targets[lower].layer and upper > lower))
}

// Whether the person can see this target at this point.
pub spec fn is_exposed(point: Point, bounds: Rect, targets: [Target], index: Int) -> Bool {
  0 <= index < targets.size
    and is_inside(point, bounds)
    and is_drawn_at(point, targets[index])
    and every other in 0..targets.size {
      if is_over(targets, other, index) { not is_drawn_at(point, targets[other]) }
    }
}
