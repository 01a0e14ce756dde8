// A simulated person with a shaky finger taps a bin that has nothing near it. README.md gives these
// figures, so change it along with them.
import random
import touchtargets { Offset, Rect, Screen, Target, Touch }
import /src/choice { choose }
import /src/layout { Layout }
import ./helpers { phone }

const taps = 100_000
const bin = Rect(300, 100, 16, 16)

// The person aims at the middle of the box, with a shake of 8 units and no habit.
fn tap_at(edit rng: random.Rng, box: Rect) -> Touch {
  x = F64(box.left + box.right - 1) / 2.0 + 8.0 * rng.normal()
  y = F64(box.top + box.bottom - 1) / 2.0 + 8.0 * rng.normal()
  Touch(x.round().to_int_clamped(0, 399), y.round().to_int_clamped(0, 799), rng.between(10, 22))
}

fn percent(count: Int) -> Int { (100 * count + taps / 2) / taps }

test "a lone bin asks about half the time" {
  targets = [Target { boxes: [bin], kind: :destructive }]
  (screen, layout) = (Screen(phone, targets), Layout(phone, targets))
  var rng = random.new(1), asked = 0, asked_by_scores = 0
  for _ in 0..taps {
    touch = tap_at(edit rng, bin)
    asked += Int(screen.resolve(touch) is :magnify(_))
    asked_by_scores += Int(choose(layout, touch, Offset {}, 44) is :unsure(_))
  }

  expect [percent(asked), percent(asked_by_scores)] == [53, 19]
}
