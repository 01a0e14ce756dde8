// Finds the targets that a touch may have meant, and gives each a score. No safety rule depends on
// a score, so the numbers here can be tuned, along with NOTES.md and the tests that pin them.

import ./enlarge { is_enlarged_to, is_free, is_in_margin, is_near }
import ./geometry {
  Length, Point, Rect, bounding_box, is_as_close, is_in_any, is_inside, nearest_in,
}
import ./layout { Layout, Patch, is_in_front, is_patch_of }
import ./target { is_over }
import ./touch { Touch, diameter, is_in_contact, most_pressure_on, overlaps_any, pressure_on }

// Coverage is a whole number, out of this. If it were larger, working it out for a fingertip would
// take more than 128 bits, which is slow.
const full_coverage: i128 = 1 << 90

// A finger that has less than this coverage of a target only grazes it. An aim that's in a small
// target's margin counts for this much, so it beats a graze of a neighbor but not a press.
const solid_coverage = full_coverage / 4

pub type Positive = Int where it >= 1

// A score is an exact fraction, rounded down. So equal ones stay equal, which floats wouldn't.
// It can only be compared with others for the same touch.
pub type Score = i128 where 0 <= it <= full_coverage

pub data Candidate {
  target: Size,
  point: Point,         // This is the exposed point that's closest to the aim.
  thickness: Positive,  // This is how thick the target is around that point.
  score: Score,
  is_pressed: Bool,  // The finger really touches it, and its aim does more than graze it.
}

// Whether the aim is on this candidate's box, which is so just when the aim is itself the box's
// closest exposed point. Only one target is exposed at a point, so the candidate's is then the
// target under the aim, as `candidates` claims. That target may have other boxes too.
pub fn Candidate.is_under(self, aim: Point) -> Bool { @point == aim }

// Returns the candidate for the box that the aim is on. An inert target has none.
pub fn box_under(aim: Point, all: [Candidate]) -> Candidate? {
  all.first_where(candidate => candidate.is_under(aim))
}

// Returns a candidate for each box that's in reach, so a target may have several. Here and
// elsewhere, `under_aim` is what `target_at` gives for the aim.
pub fn candidates(
  layout: Layout,
  touch: Touch,
  aim: Point,
  under_aim: Size?,
  min_size: Length,
) -> List<Candidate> {
  proved require layout.shows(under_aim, aim)
  claim every candidate in result { layout.is_choosable_at(candidate.target, candidate.point) }
  claim every candidate in result { is_touched_if_pressed(candidate, touch, layout) }
  claim every candidate in result { is_in_reach(touch, aim, layout, candidate.target, min_size) }
  claim every candidate in result { is_corrected(candidate.point, aim, layout, candidate.target) }

  claim every index in 0..layout.targets.size {
    if is_in_reach(touch, aim, layout, index, min_size)
        and not is_behind_panel(aim, layout, index) {
      any candidate in result { candidate.target == index }
    }
  }

  // `is_under` and `target_at` agree on which target is under the aim.
  claim every candidate in result {
    if candidate.is_under(aim) { under_aim == candidate.target }
  }

  claim every index in 0..layout.targets.size {
    if layout.exposes(index, aim) and layout.targets[index].kind is not :inert {
      any candidate in result { candidate.is_under(aim) }
    }
  }

  var found = List<Candidate>()
  for at, patch in layout.patches {
    invariant every i in 0..at {
      if reaches_patch(touch, aim, layout, layout.patches[i], min_size)
          and not is_behind_panel(aim, layout, layout.patches[i].owner) {
        any candidate in found { candidate.target == layout.patches[i].owner }
      }
    }

    invariant every i in 0..at {
      if is_in_any(aim, layout.patches[i].parts)
          and layout.targets[layout.patches[i].owner].kind is not :inert {
        any candidate in found { candidate.is_under(aim) }
      }
    }

    if layout.targets[patch.owner].kind is :inert { continue }
    is_enlarged = is_in_margin(aim, under_aim, layout, patch, min_size)
    found.push(candidate_for(patch, is_enlarged, under_aim, layout, touch, aim) else continue)
  }

  found
}

// Returns none if the patch is out of reach. `is_enlarged` says whether the aim is in its margin.
// It's inline because it runs for every patch, and most are out of reach.
pub inline fn candidate_for(
  patch: Patch,
  is_enlarged: Bool,
  under_aim: Size?,
  layout: Layout,
  touch: Touch,
  aim: Point,
) -> Candidate? {
  proved require layout.patches.has(patch), layout.shows(under_aim, aim)
  claim if result is some(candidate) {
    candidate.target == patch.owner
      and layout.exposes(patch.owner, candidate.point)
      and is_corrected(candidate.point, aim, layout, patch.owner)
      and if candidate.is_pressed { is_touching(touch, layout, patch.owner) }
  }

  claim if is_in_any(aim, patch.parts) { result is some(candidate) and candidate.is_under(aim) }

  is_touched = overlaps_any(touch, patch.parts)
  touch_at_aim = Touch { ..touch, center: aim }
  if not (is_touched or is_enlarged or overlaps_any(touch_at_aim, patch.parts)) { return none }
  point = try nearest_in(patch.parts, aim)
  covered = coverage(patch.parts, bounding_box(patch.parts), touch_at_aim)
  if covered < solid_coverage and is_panel_over(under_aim, layout, patch.owner) { return none }
  Candidate {
    target: patch.owner,
    point,
    thickness: thickness_at(Touch { ..touch, center: point }, patch.parts),
    score: (if is_enlarged { max(covered, solid_coverage) } else { covered })
      / remoteness(point, touch_at_aim),
    is_pressed: is_touched and covered >= solid_coverage,
  }
}

// An inert target has no score to compete with. Without this test, a tap on a dialog's panel would
// go to any link that it grazed on the page behind.
fn is_panel_over(under_aim: Size?, layout: Layout, target: Size) -> Bool {
  proved require target < layout.targets.size,
    if under_aim is some(other) { other < layout.targets.size }
  claim every point: Point {
    if layout.shows(under_aim, point) { result == is_behind_panel(point, layout, target) }
  }

  other = under_aim else return false
  layout.targets[other].kind is :inert and is_in_front(layout.targets, other, target)
}

// Returns the shorter side of the thickest part that's under the finger. Their bounding box would
// make the thin rim of a covered target seem thick, and it wouldn't be magnified enough to press.
fn thickness_at(touch: Touch, parts: [Rect]) -> Positive {
  var thickest: Positive = 1
  for part in parts {
    if touch.overlaps(part) { thickest = max(thickest, min(part.width(), part.height())) }
  }

  thickest
}

// The pressure on the parts, as a share of the most that something of their size could get. Plain
// pressure would let a large target beat a small one even with the finger squarely on the small
// one. It's rounded down, and only once, so it's below a quarter just when the exact share is.
fn coverage(parts: [Rect], extent: Rect, touch: Touch) -> i128 {
  proved require not extent.is_empty()
  claim 0 <= result <= full_coverage

  most = most_pressure_on(touch, extent)
  var pressure: i128 = 0
  for part in parts {
    pressure += pressure_on(touch, part)
    if pressure >= most { return full_coverage }  // The other parts can't have any.
  }

  full_coverage.mul_div(pressure, most, :floor) else never
}

// This grows evenly with the distance, and is twice as much at the finger's edge as at its middle.
// It's exact for a whole distance, and good to nine digits for any other. Those others are
// irrational, so they can only tie with the same distance.
fn remoteness(point: Point, touch: Touch) -> Positive {
  scale = 1 << (31 - diameter(touch).bit_width())
  halves = F64(diameter(touch)) + 2.0 * F64(point.squared_distance(touch.center)).sqrt()
  (halves * F64(scale)).to_int_clamped(1, Int.max_value())  // It's always from 2^30 to 2^63.
}

pub spec fn is_touched_if_pressed(candidate: Candidate, touch: Touch, layout: Layout) -> Bool {
  if candidate.is_pressed { is_touching(touch, layout, candidate.target) }
}

// Whether the point is in one of the target's boxes, and nothing exposed of that box is closer to
// the aim.
pub spec fn is_corrected(point: Point, aim: Point, layout: Layout, index: Int) -> Bool {
  0 <= index < layout.targets.size and any box in layout.targets[index].boxes {
    is_inside(point, box) and every other: Point {
      if is_inside(other, box) and layout.exposes(index, other) { is_as_close(point, other, aim) }
    }
  }
}

// Whether some exposed point of the target is under the finger.
pub spec fn is_touching(touch: Touch, layout: Layout, index: Int) -> Bool {
  any point: Point { layout.exposes(index, point) and is_in_contact(point, touch) }
}

// Whether the finger touches a target that can be chosen, with or without the offset, or aims at
// its margin.
pub spec fn is_in_reach(
  touch: Touch,
  aim: Point,
  layout: Layout,
  index: Int,
  min_size: Int,
) -> Bool {
  0 <= index < layout.targets.size
    and layout.targets[index].kind is not :inert
    and (is_touching(touch, layout, index)
      or is_touching(Touch { ..touch, center: aim }, layout, index)
      or is_enlarged_to(aim, layout, index, min_size))
}

// The same for one patch, as the loop in `candidates` sees it.
spec fn reaches_patch(
  touch: Touch,
  aim: Point,
  layout: Layout,
  patch: Patch,
  min_size: Int,
) -> Bool {
  0 <= patch.owner < layout.targets.size
    and layout.targets[patch.owner].kind is not :inert
    and ((any point: Point {
      is_in_any(point, patch.parts)
        and (is_in_contact(point, touch) or is_in_contact(point, Touch { ..touch, center: aim }))
    })
      or (is_free(aim, layout, patch.owner) and any box: Rect {
        is_patch_of(patch, box, layout.bounds, layout.targets)
          and is_near(aim, layout, patch.owner, box, min_size)
      }))
}

// Whether what shows at this point is inert, and in front of the target.
pub spec fn is_behind_panel(point: Point, layout: Layout, index: Int) -> Bool {
  any other in 0..layout.targets.size {
    layout.exposes(other, point)
      and layout.targets[other].kind is :inert
      and is_over(layout.targets, other, index)
  }
}
