// Compares `resolve` with a slow model of the rules for a recent target. The model starts from the
// answer with none passed, and paints the screen to see what's touched and what's aimed at.
import random
import touchtargets { Outcome, Screen }

import ./first_try { first_try }
import ./scenes { nested_targets, painted, small_screen, without_hosts }
import ./target { Target }

type Rule = unlisted | wins | destructive_wins | untouched | aimed_elsewhere | only_by_hosts

data Tap { touch: Touch, offset: Offset, min_size: Length }

fn Tap.aim(self) -> Touch { aimed(@touch, @offset, small_screen) }

fn Tap.on(self, targets: [Target], recent: Int?) -> Outcome {
  Screen(small_screen, targets, @min_size).resolve(@touch, @offset, recent)
}

fn is_hit_on(outcome: Outcome, target: Int) -> Bool {
  outcome is :hit(hit) and hit.target == target
}

// The guests of a host that gave way have scores of their own, which are those of the contenders.
fn best_hit(targets: [Target], tap: Tap, recent: Int, is_under_aim: Bool) -> Hit {
  layout = Layout(small_screen, targets)
  :unsure(contenders) = first_try(layout, tap.touch, tap.offset, tap.min_size) else panic("it asks")
  scored = if is_under_aim {
    candidates(layout, tap.touch, tap.aim(), tap.min_size)
  } else {
    contenders
  }

  best = scored.sorted_by(box => -box.score).filter(box => box.target == recent)[0]
  Hit { target: best.target, point: best.point }
}

// It leaves out rule 11's exception, which is too rare for these screens (see tests/recent.tests).
fn model(targets: [Target], canvas: Map<Point, Int>, tap: Tap, recent: Int) -> (Rule, Outcome) {
  usual = tap.on(targets, none)
  if not (usual is :magnify(magnifier) and magnifier.contenders.any(i => i == recent)) {
    return (:unlisted, usual)
  }

  under_aim = canvas.get(tap.aim().center)
  hit = Outcome.hit(best_hit(targets, tap, recent, under_aim == recent))
  if targets[recent].kind is :ordinary { return (:wins, hit) }

  is_touched = canvas.any((point, i) => {
    i == recent and point.squared_distance(tap.touch.center) <= tap.touch.radius.pow(2)
  })

  if not is_touched { return (:untouched, usual) }
  if under_aim is some(i) and i != recent and targets[i].kind != :inert {
    return (:aimed_elsewhere, usual)
  }

  if targets.any(target => target.host is not none)
      and not is_hit_on(model(without_hosts(targets), canvas, tap, recent).1, recent) {
    return (:only_by_hosts, usual)
  }

  (:destructive_wins, hit)
}

test "a first try agrees with a model of the rules for a recent target" {
  var rng = random.new(1), uses = Map<Rule, Int>()
  for _ in 0..10_000 {
    var targets = nested_targets(edit rng)
    if rng.below(2) == 0 { targets[0].kind = :destructive }  // Rule 10 needs a destructive host.
    canvas = painted(small_screen, targets)
    for _ in 0..10 {
      tap = Tap {
        touch: Touch(rng.between(-1, 24), rng.between(-1, 24), rng.between(0, 8)),
        offset: Offset { x: rng.between(-3, 3), y: rng.between(-3, 3) },
        min_size: rng.between(0, 24),
      }

      for recent in -1..=targets.size {
        (rule, expected) = model(targets, canvas, tap, recent)
        expect tap.on(targets, recent) == expected
        uses.increment(rule)
      }
    }
  }

  for rule in Rule.all { expect uses[rule] > 10 }
}
