// The rules would all hold for a package that only took perfect touches. These tests show that it
// also helps, by having a simulated person with a shaky, offset finger work a crowded screen.
import random
import touchtargets { Habit, Offset, Rect, Screen, Target, Touch }

const taps = 2000

data Tally { right: Int = 0, magnified: Int = 0, plain_right: Int = 0 }

// The person lands 3 to the right and 6 low, give or take 5.
fn tap_at(edit rng: random.Rng, box: Rect) -> Touch {
  x = F64(box.left + box.right - 1) / 2.0 + 3.0 + 5.0 * rng.normal()
  y = F64(box.top + box.bottom - 1) / 2.0 + 6.0 + 5.0 * rng.normal()
  Touch(x.round().to_int_clamped(0, 399), y.round().to_int_clamped(0, 799), rng.between(10, 22))
}

// The habit learns from whatever was chosen, right or wrong, as it would in an app.
fn use_screen(boxes: [Rect]) -> (Tally, Offset) {
  screen = Screen(Rect(0, 0, 400, 800), boxes.map(box => Target { boxes: [box] }))
  var rng = random.new(1), habit = Habit(), tally = Tally {}
  for _ in 0..taps {
    meant = rng.below(boxes.size)
    touch = tap_at(edit rng, boxes[meant])
    tally.plain_right += Int(boxes[meant].has(touch.center))
    hit = match screen.resolve(touch, habit.offset()) {
      :hit(hit) => hit
      :miss => continue
      :magnify(magnifier) => {
        tally.magnified += 1
        image = magnifier.to_view(boxes[meant])
        if image.is_empty() { continue }
        screen.retry(magnifier, tap_at(edit rng, image), habit.offset()) else continue
      }
    }

    screen.learn(edit habit, touch, hit.target)
    tally.right += Int(hit.target == meant)
  }

  (tally, habit.offset())
}

test "links with no space between them" {
  (tally, offset) = use_screen(List.filled_by(20, i => Rect(40, 100 + 18 * i, 200, 18)))
  expect tally.plain_right < taps * 75 / 100 and tally.right > taps * 95 / 100
  expect tally.magnified < taps * 10 / 100
  expect offset.x == 0 and 5 <= offset.y <= 7
}

test "a grid of small icons" {
  (tally, offset) =
    use_screen(List.filled_by(36, i => Rect(60 + 24 * (i % 6), 100 + 24 * (i / 6), 14, 14)))
  expect tally.plain_right < taps * 50 / 100 and tally.right > taps * 98 / 100
  expect tally.magnified < taps * 5 / 100
  expect 2 <= offset.x <= 4 and 5 <= offset.y <= 7
}

test "buttons that are large enough already" {
  (tally, offset) =
    use_screen(List.filled_by(16, i => Rect(60 + 48 * (i % 4), 100 + 48 * (i / 4), 48, 48)))
  expect tally == Tally { right: taps, plain_right: taps } and offset == Offset {}
}
