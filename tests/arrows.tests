// A simulated person with a shaky finger taps five times on the upper of two stacked arrows.
// README.md gives these figures, so change it along with them.
import random
import touchtargets { Rect, Screen, Target }
import ./helpers { phone }
import ./people { Person, percent }

const runs = 2000
const person = Person { shake: 8.0 }
const up = Rect(100, 300, 24, 14)
const down = Rect(100, 314, 24, 14)

// Returns how many runs have a magnifier after the first tap, and how many taps get the wrong
// arrow.
fn percentages(passes_recent: Bool) -> (Int, Int) {
  screen = Screen(phone, [Target { boxes: [up] }, Target { boxes: [down] }])

  // Second tries have numbers of their own, so that the first ones are the same either way.
  var rng = random.new(1), retry_rng = random.new(2), interrupted = 0, wrong = 0
  for _ in 0..runs {
    var last: Int? = none, is_interrupted = false
    for tap in 0..5 {
      last = match screen.resolve(
        person.tap_at(edit rng, up),
        recent: if passes_recent { last } else { none },
      ) {
        :hit(hit) => hit.target
        :miss => none
        :magnify(magnifier) => {
          if tap > 0 { is_interrupted = true }
          screen.retry(magnifier, person.tap_at(edit retry_rng, magnifier.to_view(up)))?.target
        }
      }

      wrong += Int(last == 1)
    }

    interrupted += Int(is_interrupted)
  }

  (percent(interrupted, runs), percent(wrong, 5 * runs))
}

test percentages {
  false => (40, 15)
  true  => (0, 16)
}
