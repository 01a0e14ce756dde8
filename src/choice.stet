// Decides among the targets that a touch may have meant.

part proofs/choice

import ./geometry { Length, Point, Rect, is_in_any, is_inside, nearest_in, subtract }
import ./layout { Layout }
import ./promises {
  asks_only_in_doubt, is_in_doubt, is_touched_if_destructive, is_wholly_on, offers_aimed_target,
  offers_only_what_is_reached, offers_only_what_shows, picks_enclosing_target, picks_lone_target,
  respects_aim,
}
import ./scoring { Candidate, box_under, candidates, is_corrected }
import ./touch { Offset, Touch, aim_of, is_in_contact, overlaps_any, undo_offset }

// A candidate can't be told apart from the best one if it has this share of its score.
const rival_percent = 70

// `target` is a position in the caller's list, and `point` is the corrected point.
pub data Hit { target: Size, point: Point }

// When it's unsure, the contenders come best first.
pub type Choice = sure(Hit) | unsure(List<Candidate>) | nothing

// Decides a touch by its contact and the scores alone, as a second try does. `first_try` takes the
// same steps, with rules of its own between them.
pub fn choose(layout: Layout, touch: Touch, offset: Offset, min_size: Length) -> Choice {
  claim offers_only_what_shows(result, layout)
  claim picks_enclosing_target(result, touch, layout)
  claim offers_only_what_is_reached(result, touch, offset, layout, min_size)
  claim picks_lone_target(result, touch, offset, layout, min_size)
  claim asks_only_in_doubt(result, layout)
  claim offers_aimed_target(result, touch, offset, layout)
  claim if result is :sure(hit) { is_touched_if_destructive(hit.target, touch, layout) }
  claim if result is :sure(hit) { respects_aim(hit.target, touch, offset, layout) }
  claim if is_in_doubt(touch, layout) {
    spec at = aim_of(touch, offset, layout.bounds)
    identical(
      result,
      decide(candidates(layout, touch, at, layout.target_at(at), min_size), layout, at),
    )
  }

  if not layout.bounds.has(touch.center) { return :nothing }
  aim = undo_offset(touch, offset, layout.bounds)
  if enclosed_hit(layout, touch, aim) is some(hit) { return :sure(hit) }
  decide(candidates(layout, touch, aim, layout.target_at(aim), min_size), layout, aim)
}

// Lets the scores decide among these candidates.
pub fn decide(all: [Candidate], layout: Layout, aim: Point) -> Choice {
  proved require every candidate in all { candidate.target < layout.targets.size }
  claim (result is :nothing) == all.is_empty()
  claim is_drawn_from(result, all)
  claim wins_if_unrivaled(result, all, layout)
  claim if result is :sure(hit) {
    any candidate in all {
      candidate.target == hit.target
        and candidate.point == hit.point
        and if layout.targets[hit.target].kind is :destructive { candidate.is_pressed }
    }
  }

  claim if result is :sure(hit)
      and layout.targets[hit.target].kind is :destructive
      and all.any(candidate => candidate.is_under(aim)) {
    any candidate in all { candidate.is_under(aim) and candidate.target == hit.target }
  }

  claim if result is :unsure(contenders) {
    any contender in contenders {
      contender.target != contenders[0].target
        or layout.targets[contender.target].kind is :destructive
    }
  }

  claim if result is :unsure(contenders)
      and layout.targets[contenders[0].target].kind is :destructive
      and all.any(candidate => candidate.is_under(aim)) {
    any contender in contenders, candidate in all {
      candidate.is_under(aim) and candidate.target == contender.target
    }
  }

  contenders = contenders_among(all, layout, aim)
  best = contenders.first() else return :nothing
  if is_close_call(contenders, layout) { :unsure(contenders) } else { :sure(hit_of(best)) }
}

// Whether the best contender has a rival, or is destructive and isn't pressed.
pub fn is_close_call(contenders: [Candidate], layout: Layout) -> Bool {
  proved require not contenders.is_empty(), contenders[0].target < layout.targets.size

  best = contenders[0]
  contenders.any(other => other.target != best.target)
    or (layout.targets[best.target].kind is :destructive and not best.is_pressed)
}

pub fn hit_of(candidate: Candidate) -> Hit {
  Hit { target: candidate.target, point: candidate.point }
}

// Returns a hit on the target that has all of the contact, leaving aside any that's off the screen.
pub fn enclosed_hit(layout: Layout, touch: Touch, aim: Point) -> Hit? {
  claim if result is some(hit) {
    layout.exposes(hit.target, touch.center) and is_wholly_on(touch, layout, hit.target)
  }

  claim if result is some(hit) {
    layout.exposes(hit.target, hit.point) and is_corrected(hit.point, aim, layout, hit.target)
  }

  claim every index in 0..layout.targets.size {
    if is_wholly_on(touch, layout, index) { result is some(hit) and hit.target == index }
  }

  target = try layout.target_at(touch.center)
  if layout.targets[target].kind is :inert { return none }

  // This settles most touches cheaply. It also keeps a palm on a crowded background from
  // `spills_over`, whose time grows as the square of the parts in contact.
  if layout.patches.any(patch => patch.owner != target and overlaps_any(touch, patch.parts)) {
    return none
  }

  parts = layout.exposed_parts(target)
  if spills_over(touch, parts, layout.bounds) { return none }
  Hit { target, point: nearest_in(parts, aim) else never }
}

// Whether some of the contact is within the bounds, and yet in none of the parts.
fn spills_over(touch: Touch, parts: [Rect], bounds: Rect) -> Bool {
  claim result == any point: Point {
    is_in_contact(point, touch) and is_inside(point, bounds) and not is_in_any(point, parts)
  }

  var rest: List<Rect> = [bounds]
  for at, part in parts {
    invariant every point: Point {
      if is_in_contact(point, touch) {
        is_in_any(point, rest) == (is_inside(point, bounds) and not is_in_any(point, parts[..at]))
      }
    }

    if touch.overlaps(part) { rest = subtract(rest, part) }
  }

  overlaps_any(touch, rest)
}

// Returns the front runners. If a destructive target leads, the target under the aim is in doubt
// too, however low it scores.
pub fn contenders_among(all: [Candidate], layout: Layout, aim: Point) -> List<Candidate> {
  proved require every candidate in all { candidate.target < layout.targets.size }

  runners = front_runners(all)
  best = runners.first() else return []
  if layout.targets[best.target].kind is not :destructive { return runners }
  aimed_box = box_under(aim, all) else return runners
  if runners.any(runner => runner.target == aimed_box.target) { return runners }
  runners + [aimed_box]
}

// Returns the best candidate and those that come close to it, best first.
pub fn front_runners(all: [Candidate]) -> List<Candidate> {
  claim result.is_empty() == all.is_empty()
  claim if not all.is_empty() { identical(result[0], best_of(all)) }
  claim every runner in result {
    any candidate in all { identical(candidate, runner) }
  }

  // NOTES.md gives the share, which is written out here so that a slip in the constant shows. It's
  // rounded down as the scores are, or one that has exactly that share could fall short.
  claim every at in 1..result.size { result[at].score >= 7 * result[0].score / 10 }
  claim every candidate in all {
    if candidate.score >= 7 * result[0].score / 10 {
      any runner in result { identical(candidate, runner) }
    }
  }

  ranked = all.sorted_by(candidate => -candidate.score)
  best = ranked.first() else return []
  proof best_is_first(all)  // This shows that `best_of` picks the same one.
  [best] + ranked[1..].filter(candidate => candidate.score >= best.score * rival_percent / 100)
}

// The earliest candidate with the highest score.
pub spec fn best_of(all: [Candidate]) -> Candidate {
  require not all.is_empty()

  all.sorted_by(candidate => -candidate.score)[0]
}

// Whether the hit, or each contender, is one of these candidates.
pub spec fn is_drawn_from(choice: Choice, all: [Candidate]) -> Bool {
  match choice {
    :nothing => true
    :sure(hit) => any candidate in all {
      candidate.target == hit.target and candidate.point == hit.point
    }
    :unsure(contenders) => every contender in contenders {
      any candidate in all { identical(candidate, contender) }
    }
  }
}

// Only the best candidate can be the hit. If it's ordinary, it's the hit just when it has no rival.
pub spec fn wins_if_unrivaled(choice: Choice, all: [Candidate], layout: Layout) -> Bool {
  require every candidate in all { candidate.target < layout.targets.size }

  if not all.is_empty() {
    best = best_of(all)
    (if choice is :sure(hit) { hit.target == best.target and hit.point == best.point })
      and if layout.targets[best.target].kind is :ordinary {
        (choice is :sure(_)) == every candidate in all {
          if candidate.score >= 7 * best.score / 10 { candidate.target == best.target }
        }
      }
  }
}
