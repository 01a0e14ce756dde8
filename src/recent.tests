// Compares `resolve` with a slow model of the rules for a recent target. The model starts from the
// answer with none passed, and paints the screen to see what's aimed at.
import random
import touchtargets { Outcome, Screen }

import ./first_try { first_try }
import ./geometry { Point }
import ./scenes { nested_targets, painted, small_screen }
import ./target { Target }

type Rule = unlisted | wins | destructive

data Tap { touch: Touch, offset: Offset, min_size: Length }

fn Tap.aim(self) -> Point { undo_offset(@touch, @offset, small_screen) }

fn Tap.on(self, targets: [Target], recent: Int?) -> Outcome {
  Screen(small_screen, targets, @min_size).resolve(@touch, @offset, recent)
}

// The guests of a host that gave way have scores of their own, which are those of the contenders.
fn best_hit(targets: [Target], tap: Tap, recent: Int, is_under_aim: Bool) -> Hit {
  layout = Layout(small_screen, targets)
  :unsure(contenders) = first_try(layout, tap.touch, tap.offset, tap.min_size) else panic("it asks")
  scored = if is_under_aim {
    candidates(layout, tap.touch, tap.aim(), recent, tap.min_size)
  } else {
    contenders
  }

  best = scored.sorted_by(box => -box.score).filter(box => box.target == recent)[0]
  Hit { target: best.target, point: best.point }
}

fn model(targets: [Target], canvas: Map<Point, Int>, tap: Tap, recent: Int) -> (Rule, Outcome) {
  usual = tap.on(targets, none)
  if not (usual is :magnify(magnifier) and magnifier.contenders.any(i => i == recent)) {
    return (:unlisted, usual)
  }

  if targets[recent].kind is :destructive { return (:destructive, usual) }
  (:wins, :hit(best_hit(targets, tap, recent, canvas.get(tap.aim()) == recent)))
}

test "a first try agrees with a model of the rules for a recent target" {
  var rng = random.new(1), uses = Map<Rule, Int>()
  for _ in 0..10_000 {
    var targets = nested_targets(edit rng)
    if rng.below(2) == 0 { targets[0].kind = :destructive }  // Most guests sit on this one.
    canvas = painted(small_screen, targets)
    for _ in 0..10 {
      tap = Tap {
        touch: Touch(rng.between(-1, 24), rng.between(-1, 24), rng.between(0, 8)),
        offset: Offset { x: rng.between(-3, 3), y: rng.between(-3, 3) },
        min_size: rng.between(0, 24),
      }

      for recent in -1..=targets.size {
        (rule, expected) = model(targets, canvas, tap, recent)
        expect tap.on(targets, recent) == expected
        uses.increment(rule)
      }
    }
  }

  for rule in Rule.all { expect uses[rule] > 10 }
}
