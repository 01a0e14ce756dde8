// A simulated person with a shaky finger taps five times on the upper of two stacked arrows.
// README.md gives these figures, so change it along with them.
import random
import touchtargets { Rect, Screen, Target, Touch }
import ./helpers { phone }

const runs = 2000
const up = Rect(100, 300, 24, 14)
const down = Rect(100, 314, 24, 14)

// The person aims at the middle of the box, with a shake of 8 units and no habit.
fn tap_at(edit rng: random.Rng, box: Rect) -> Touch {
  x = F64(box.left + box.right - 1) / 2.0 + 8.0 * rng.normal()
  y = F64(box.top + box.bottom - 1) / 2.0 + 8.0 * rng.normal()
  Touch(x.round().to_int_clamped(0, 399), y.round().to_int_clamped(0, 799), rng.between(10, 22))
}

fn percent(count: Int, total: Int) -> Int { (100 * count + total / 2) / total }

// Returns how many runs have a magnifier after the first tap, and how many taps get the wrong
// arrow.
fn percentages(passes_recent: Bool) -> (Int, Int) {
  screen = Screen(phone, [Target { boxes: [up] }, Target { boxes: [down] }])

  // Second tries have numbers of their own, so that the first ones are the same either way.
  var rng = random.new(1), retry_rng = random.new(2), interrupted = 0, wrong = 0
  for _ in 0..runs {
    var last: Int? = none, is_interrupted = false
    for tap in 0..5 {
      last = match screen.resolve(
        tap_at(edit rng, up),
        recent: if passes_recent { last } else { none },
      ) {
        :hit(hit) => hit.target
        :miss => none
        :magnify(magnifier) => {
          if tap > 0 { is_interrupted = true }
          screen.retry(magnifier, tap_at(edit retry_rng, magnifier.to_view(up)))?.target
        }
      }

      wrong += Int(last == 1)
    }

    interrupted += Int(is_interrupted)
  }

  (percent(interrupted, runs), percent(wrong, 5 * runs))
}

test percentages {
  false => (40, 15)
  true  => (0, 16)
}
