// Touches that are exactly on a line that a rule draws, where rounding mustn't pick the side.
import touchtargets { Hit, Point, Rect, Screen, Target, Touch }
import ./helpers { box, contenders, hit_on, phone }

// The button gets 5/12 of the most that it could across, and 3/5 down.
test "exactly a quarter of the pressure reaches a button from a panel" {
  screen = Screen(phone, [box(104, 101, 20, 20), box(0, 0, 101, 800, :inert)])
  expect screen.resolve(Touch(100, 100, 18)) == hit_on(0, 104, 101)
  expect screen.resolve(Touch(100, 99, 18)) == :miss
}

test "in a fine unit, exactly a quarter of the pressure reaches a button, and less doesn't" {
  k = each(3, 1001, 54_321, 1_234_567)
  screen = Screen(Rect(0, 0, 400 * k, 800 * k), [
    box(104 * k, 101 * k, 20 * k, 20 * k),
    box(0, 0, 101 * k, 800 * k, :inert),
  ])

  (middle, radius) = (100 * k + k / 2, 18 * k + k / 2)
  expect screen.resolve(Touch(middle, middle, radius)) == hit_on(0, 104 * k, 101 * k)
  expect screen.resolve(Touch(middle, middle - 1, radius)) == :miss
}

test "the earlier of two mirrored buttons wins a second try that's exactly between them" {
  (left, right) = (box(180, 390, 20, 40), box(201, 390, 20, 40))
  notches = Target { boxes: [Rect(194, 398, 4, 5), Rect(203, 398, 4, 5)], kind: :inert }
  (first, second, x) = each((left, right, 199), (right, left, 201))
  screen = Screen(phone, [first, second, notches])
  :magnify(magnifier) = screen.resolve(Touch(200, 400, 20)) else panic("it's between them")
  expect screen.retry(magnifier, Touch(200, 399, 20)) == Hit { target: 0, point: Point(x, 400) }
}

// Returns who a magnifier asks about, for a touch at x = 200 between two tall strips.
fn asked_about(first: Rect, second: Rect, radius: Int) -> List<Size> {
  screen = Screen(phone, [Target { boxes: [first] }, Target { boxes: [second] }])
  contenders(screen.resolve(Touch(200, 400, radius)))
}

// Each scores 2/5, with a different coverage and from a different distance.
test "the earlier target leads a tie between unlike shapes" {
  (narrow, wide) = (Rect(180, 0, 15, 800), Rect(202, 0, 45, 800))
  expect asked_about(narrow, wide, 22) == [0, 1] and asked_about(wide, narrow, 22) == [0, 1]
}

// They score 62/99 and 217/495.
test "exactly 70% of the best score makes a rival" {
  expect asked_about(Rect(186, 0, 14, 800), Rect(202, 0, 18, 800), 15) == [0, 1]
}
