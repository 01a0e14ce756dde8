// A simulated person with a shaky finger taps a bin that has nothing near it. README.md says how
// often that asks, so change it along with this test.
import random
import touchtargets { Offset, Rect, Screen, Target }
import /src/choice { choose }
import /src/layout { Layout }
import ./helpers { phone }
import ./people { Person, percent }

const taps = 100_000
const person = Person { shake: 8.0 }
const bin = Rect(300, 100, 16, 16)

test "a lone bin asks about half the time" {
  targets = [Target { boxes: [bin], kind: :destructive }]
  (screen, layout) = (Screen(phone, targets), Layout(phone, targets))
  var rng = random.new(1), asked = 0, asked_by_scores = 0
  for _ in 0..taps {
    touch = person.tap_at(edit rng, bin)
    asked += Int(screen.resolve(touch) is :magnify(_))
    asked_by_scores += Int(choose(layout, touch, Offset {}, 44) is :unsure(_))
  }

  expect [percent(asked, taps), percent(asked_by_scores, taps)] == [53, 19]
}
