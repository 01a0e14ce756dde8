// A caller's `min_size` has to reach every call that uses it. Each test tries sizes on both sides
// of the default, and looks on both sides of the line that the size draws.
import touchtargets { Habit, Magnifier, Offset, Rect, Screen, Target, Touch }
import ./helpers { box }

const display = Rect(0, 0, 2000, 2000)

// Returns the magnifier for a touch between the two rows that meet at y = 1000.
fn magnifier_on(screen: Screen) -> Magnifier {
  :magnify(magnifier) = screen.resolve(Touch(1000, 1000, 9)) else panic("the touch is on both")
  magnifier
}

fn rows(height: Int) -> List<Target> {
  [box(0, 1000 - height, 2000, height), box(0, 1000, 2000, height)]
}

test "a first try enlarges a target to min_size" {
  (min_size, margin) = each((0, 0), (10, 0), (11, 1), (20, 5), (90, 40))
  screen = Screen(display, [box(100, 100, 10, 10)], min_size)
  expect screen.resolve(Touch(100 - margin, 109 + margin, 0)) is :hit(_)
  expect screen.resolve(Touch(99 - margin, 109 + margin, 0)) == :miss
  expect screen.resolve(Touch(100 - margin, 110 + margin, 0)) == :miss
}

test "the default min_size is 44" {
  expect Screen(display, [box(100, 100, 43, 43)]).resolve(Touch(99, 99, 0)) is :hit(_)
  expect Screen(display, [box(100, 100, 44, 44)]).resolve(Touch(99, 99, 0)) == :miss
}

test "a second try enlarges a target's image to min_size, which isn't magnified" {
  (min_size, margin) = each((0, 0), (16, 0), (30, 7), (90, 37))
  screen = Screen(display, rows(2), min_size)
  magnifier = magnifier_on(Screen(display, rows(2)))
  image = magnifier.to_view(Rect(1000, 998, 1, 2))
  expect image.height() == 16
  expect screen.retry(magnifier, Touch(image.left, image.top - margin, 0))?.target == 0
  expect screen.retry(magnifier, Touch(image.left, image.top - margin - 1, 0)) is none
}

test "a magnifier zooms its contenders to min_size, and shows that much around them" {
  (min_size, zoom) = each((20, 2), (30, 3), (31, 4), (70, 7))
  magnifier = magnifier_on(Screen(display, rows(10), min_size))
  expect magnifier.zoom == zoom
  expect magnifier.region
    == Rect(1000 - min_size, 999 - min_size, 2 * min_size + 1, 2 * min_size + 2)
}

test "a habit learns along an axis where the target is at most min_size" {
  min_size = each(21, 91)
  screen = Screen(display, [box(100, 100, min_size, min_size + 1)], min_size)
  middle = 100 + min_size / 2
  var habit = Habit()
  screen.learn(edit habit, Touch(middle + 8, middle + 8, 5), 0)
  expect habit.offset() == Offset { x: 2 }
}
