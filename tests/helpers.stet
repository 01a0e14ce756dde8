// What the tests share. It isn't a .tests file, since the scripts in test/ use it too.

import touchtargets { Hit, Kind, Outcome, Point, Rect, Target }

pub const phone = Rect(0, 0, 400, 800)

// A target with one box.
pub fn box(
  left: Int,
  top: Int,
  width: Int,
  height: Int,
  kind: Kind = :ordinary,
  host: Int? = none,
  layer: Int = 0,
) -> Target {
  Target { boxes: [Rect(left, top, width, height)], layer, kind, host }
}

pub fn hit_on(target: Size, x: Int, y: Int) -> Outcome { :hit(Hit { target, point: Point(x, y) }) }

// Returns the targets that a magnifier asks about. A hit or a miss has none.
pub fn contenders(outcome: Outcome) -> List<Size> {
  if outcome is :magnify(magnifier) { magnifier.contenders } else { [] }
}
