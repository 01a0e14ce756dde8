// It's proved that a precise touch can win each of a magnifier's contenders. These tests show that
// the finger which opened the magnifier can too.
import random
import touchtargets { Kind, Magnifier, Offset, Rect, Screen, Target, Touch }
import ./helpers { phone }

// The person aims at the middle of each part of the target's image, and lands off by their offset.
fn can_win(
  screen: Screen,
  magnifier: Magnifier,
  target: Size,
  radius: Int,
  offset: Offset,
) -> Bool {
  view = magnifier.view
  screen.exposed_parts(target).map(part => magnifier.to_view(part)).any(image => {
    x = ((image.left + image.right) / 2 + offset.x).clamp(view.left, view.right - 1)
    y = ((image.top + image.bottom) / 2 + offset.y).clamp(view.top, view.bottom - 1)
    not image.is_empty() and screen.retry(magnifier, Touch(x, y, radius), offset)?.target == target
  })
}

test "the thin rim of a covered target is magnified enough to press" {
  rim = each(2, 4)
  screen = Screen(phone, [
    Target { boxes: [Rect(100, 100, 40, 40)], kind: :destructive },
    Target { boxes: [Rect(100 + rim, 100 + rim, 80, 80)], kind: each(:ordinary, :inert) },
  ])

  :magnify(magnifier) = screen.resolve(Touch(90, 90, 22)) else panic("it's a graze")
  expect magnifier.contenders.has(0) and magnifier.zoom >= 7
  expect can_win(screen, magnifier, 0, 22, Offset {})
}

// NOTES.md allows this, since it's safer to miss than to choose a destructive target in doubt.
test "a destructive rim that's one unit thick needs a smaller touch" {
  screen = Screen(phone, [
    Target { boxes: [Rect(118, 19, 26, 27)], kind: :destructive },
    Target { boxes: [Rect(119, 20, 61, 48)] },
  ])

  :magnify(magnifier) = screen.resolve(Touch(113, 48, 21)) else panic("the touch is on both")
  expect magnifier.contenders.has(0) and magnifier.zoom == 8
  expect not can_win(screen, magnifier, 0, 21, Offset {})
  expect can_win(screen, magnifier, 0, 10, Offset {})
}

// A thumb leaves room for less zoom, so thicker slivers are lost to it.
test "a destructive sliver between two others needs a smaller touch than a thumb" {
  screen = Screen(phone, [
    Target { boxes: [Rect(200, 100, 3, 200)], kind: :destructive },
    Target { boxes: [Rect(198, 100, 2, 200)] },
    Target { boxes: [Rect(203, 100, 2, 200)] },
  ])

  :magnify(magnifier) = screen.resolve(Touch(200, 200, 40)) else panic("the touch is on all three")
  expect magnifier.contenders.has(0) and magnifier.zoom == 4
  expect not can_win(screen, magnifier, 0, 40, Offset {})
  expect can_win(screen, magnifier, 0, 22, Offset {})
}

// Up to a dozen targets of every kind, piled in a corner of the screen. Their edges are multiples
// of `unit`, so nothing that shows is thinner than that.
fn pile(edit rng: random.Rng, unit: Int) -> List<Target> {
  List.filled_by(rng.between(1, 12), _ => Target {
    boxes: List.filled_by(
      rng.between(1, 2),
      _ => Rect(
        unit * rng.between(-1, 120 / unit),
        unit * rng.between(-1, 120 / unit),
        unit * rng.between(1, 80 / unit),
        unit * rng.between(1, 80 / unit),
      ),
    ),
    kind: Kind.all[rng.below(3)],
  })
}

test "on varied screens, the same finger can win each contender" {
  (unit, has_hosts) = (each(1, 2, 4, 8), each(false, true))
  var rng = random.new(1), contenders = 0
  for _ in 0..3000 {
    var targets = pile(edit rng, unit)
    if has_hosts {
      for i in 1..targets.size { targets[i].host = rng.below(i) }
    }

    screen = Screen(phone, targets)
    for _ in 0..10 {
      touch = Touch(rng.below(120), rng.below(120), rng.between(5, 22))
      offset = Offset { x: rng.between(-6, 6), y: rng.between(-6, 6) }
      :magnify(magnifier) = screen.resolve(touch, offset) else continue
      for target in magnifier.contenders {
        contenders += 1
        expect can_win(screen, magnifier, target, 0, Offset {})
        is_sliver = screen.exposed_parts(target).any(part => min(part.width(), part.height()) == 1)
        if is_sliver and targets[target].kind is :destructive { continue }  // See the tests above.
        expect can_win(screen, magnifier, target, touch.radius, offset)
      }
    }
  }

  expect contenders > 3000
}
