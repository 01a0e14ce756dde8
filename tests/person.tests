// The rules would all hold for a package that only took perfect touches. These tests show that it
// also helps, by having a simulated person with a shaky, offset finger work a crowded screen.
// README.md gives some of these figures, so change it along with them.
import random
import touchtargets { Habit, Offset, Rect, Screen, Target, Touch }
import ./helpers { phone }
import ./people { Person }

const taps = 2000
const person = Person { shake: 5.0, offset: Offset { x: 3, y: 6 } }

data Tally { right: Int = 0, magnified: Int = 0, plain_right: Int = 0 }

// The habit learns from whatever was chosen, right or wrong, as in an app with no undo.
fn use_screen(boxes: [Rect]) -> (Tally, Offset) {
  screen = Screen(phone, boxes.map(box => Target { boxes: [box] }))
  var rng = random.new(1), habit = Habit(), tally = Tally {}
  for _ in 0..taps {
    meant = rng.below(boxes.size)
    touch = person.tap_at(edit rng, boxes[meant])
    tally.plain_right += Int(boxes[meant].has(touch.center))
    hit = match screen.resolve(touch, habit.offset()) {
      :hit(hit) => hit
      :miss => continue
      :magnify(magnifier) => {
        tally.magnified += 1
        image = magnifier.to_view(boxes[meant])
        if image.is_empty() { continue }
        screen.retry(magnifier, person.tap_at(edit rng, image), habit.offset()) else continue
      }
    }

    screen.learn(edit habit, touch, hit.target)
    tally.right += Int(hit.target == meant)
  }

  (tally, habit.offset())
}

test "a shaky finger gets the right link over 95% of the time, with no space between links" {
  (tally, offset) = use_screen(List.filled_by(20, i => Rect(40, 100 + 18 * i, 200, 18)))
  expect tally.plain_right < taps * 75 / 100 and tally.right > taps * 95 / 100
  expect tally.magnified < taps * 10 / 100
  expect offset.x == 0 and 5 <= offset.y <= 7
}

test "a shaky finger gets the right icon over 98% of the time, on a grid of small ones" {
  (tally, offset) =
    use_screen(List.filled_by(36, i => Rect(60 + 24 * (i % 6), 100 + 24 * (i / 6), 14, 14)))
  expect tally.plain_right < taps * 50 / 100 and tally.right > taps * 98 / 100
  expect tally.magnified < taps * 5 / 100
  expect 2 <= offset.x <= 4 and 5 <= offset.y <= 7
}

test "a shaky finger always gets a large button, with no magnifier, and teaches no offset" {
  (tally, offset) =
    use_screen(List.filled_by(16, i => Rect(60 + 48 * (i % 4), 100 + 48 * (i / 4), 48, 48)))
  expect tally == Tally { right: taps, plain_right: taps } and offset == Offset {}
}

type Taught = no_hits | all_hits | right_hits

// A steady finger lands 12 low on a list of links. Returns how often it gets the one that it meant.
fn right_on_a_list(taught: Taught) -> Int {
  links = List.filled_by(20, i => Rect(40, 100 + 18 * i, 200, 18))
  screen = Screen(phone, links.map(box => Target { boxes: [box] }))
  var rng = random.new(1), habit = Habit(), right = 0
  for _ in 0..taps {
    meant = rng.below(links.size)
    touch = Touch(140, links[meant].top + 9 + 12 + rng.between(-3, 3), 15)
    hit = match screen.resolve(touch, habit.offset()) {
      :hit(hit) => hit
      :miss => continue
      :magnify(magnifier) => {
        image = magnifier.to_view(links[meant])
        again = Touch((image.left + image.right) / 2, (image.top + image.bottom) / 2 + 12, 15)
        screen.retry(magnifier, again, habit.offset()) else continue
      }
    }

    is_right = hit.target == meant
    if taught is :all_hits or (taught is :right_hits and is_right) {
      screen.learn(edit habit, touch, hit.target)
    }

    right += Int(is_right)
  }

  right
}

test "on a bare list, a habit learns from wrong hits, unless those that were undone are left out" {
  expect right_on_a_list(:no_hits) > taps * 15 / 100
  expect right_on_a_list(:all_hits) < taps * 5 / 100
  expect right_on_a_list(:right_hits) > taps * 99 / 100
}
