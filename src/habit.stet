// Learns a person's habitual offset from where their touches land on small targets.

import ./geometry { Coordinate, Length, Rect, bounding_box }
import ./touch { Offset, Touch, overlaps_any }

// The mean is kept in 256ths of a unit, so that small corrections aren't rounded away.
const scale = 256

// The starting offset counts as this many touches, so that one stray touch can't replace it.
const first_weight = 3

// Each new touch keeps at least one part in this many, so the mean follows a change of grip.
const last_weight = 32

type Scaled = Int where -1_000_000_000 * scale <= it <= 1_000_000_000 * scale
type Weight = Int where first_weight <= it <= last_weight

// A running mean of the slips along one axis.
type Drift { mean: Scaled, weight: Weight = first_weight }

pub type Habit { across: Drift, down: Drift }

// To keep a habit between runs, save its offset, and start from that.
pub fn Habit.new(start: Offset = Offset {}) -> Habit {
  claim result.offset() == start

  Habit { across: Drift { mean: start.x * scale }, down: Drift { mean: start.y * scale } }
}

pub fn Habit.offset(self) -> Offset { Offset { x: @across.rounded(), y: @down.rounded() } }

// Takes it that the touch was aimed at the middle of the parts. That's only likely along an axis
// where their extent is small, since a person may aim anywhere along a wide link, and where they
// all have the same middle, since a person may aim at either line of a wrapped one.
pub fn learn(edit habit: Habit, touch: Touch, parts: [Rect], min_size: Length) {
  // A touch that's this far out was meant for something else.
  if not overlaps_any(Touch { ..touch, radius: min_size }, parts) { return }
  extent = bounding_box(parts)
  if parts.all(part => part.left + part.right == extent.left + extent.right)
      and slip_along(touch.center.x, extent.left, extent.right, min_size) is some(slip) {
    habit.across.add(slip)
  }

  if parts.all(part => part.top + part.bottom == extent.top + extent.bottom)
      and slip_along(touch.center.y, extent.top, extent.bottom, min_size) is some(slip) {
    habit.down.add(slip)
  }
}

// Returns how far the touched cell's middle is from the middle of a stretch. It's none if the
// stretch is too long to say where the aim was, or the slip is too large to be a habit.
fn slip_along(touched: Coordinate, from: Coordinate, to: Coordinate, min_size: Length) -> Scaled? {
  slip = (2 * touched + 1 - from - to) * (scale / 2)
  if to - from <= min_size and slip.abs() <= min_size * scale { slip } else { none }
}

fn Drift.add(edit self, slip: Scaled) {
  // It moves toward the slip, and never past it.
  claim min(old @mean, slip) <= @mean <= max(old @mean, slip)

  @weight = min(@weight + 1, last_weight)
  @mean += (slip - @mean) / @weight
}

fn Drift.rounded(self) -> Coordinate { (@mean + scale / 2).floor_div(scale) }

// No run of touches can teach an offset of more than `min_size`, or add to one that started so.
pub spec fn is_modest(after: Int, before: Int, min_size: Int) -> Bool {
  min(before, -min_size) <= after <= max(before, min_size)
}

// Whether an offset stayed between what it was and how far a touch landed from a part's middle.
pub spec fn is_toward_slip(after: Offset, before: Offset, touch: Touch, part: Rect) -> Bool {
  is_toward_slip_along(after.x, before.x, touch.center.x, part.left, part.right)
    and is_toward_slip_along(after.y, before.y, touch.center.y, part.top, part.bottom)
}

// If the stretch has two middle cells, either will do.
spec fn is_toward_slip_along(after: Int, before: Int, touched: Int, from: Int, to: Int) -> Bool {
  min(2 * before, 2 * touched - from - to) <= 2 * after
    and 2 * after <= max(2 * before, 2 * touched - from - to + 2)
}
