import /tests/helpers { box, hit_on, phone }

fn links() -> List<Target> {
  List.filled_by(3, i => Target { boxes: [Rect(0, 100 + 18 * i, 200, 18)] })
}

test "a touch is a hit, a miss or a magnifier" {
  screen = Screen(phone, links())
  expect screen.resolve(Touch(50, 127, 20)) == :hit(Hit { target: 1, point: Point(50, 127) })
  expect screen.resolve(Touch(300, 127, 20)) == :miss
  expect screen.resolve(Touch(50, 118, 20)) is :magnify(magnifier)
    and magnifier.contenders == [1, 0]
}

test "README.md's first example gives what it says" {
  screen = Screen(phone, links()[..2] + [box(300, 100, 16, 16, :destructive)])
  :magnify(magnifier) = screen.resolve(Touch(50, 118, 20)) else panic("it's between the links")
  expect screen.retry(magnifier, Touch(90, 120, 20)) == Hit { target: 0, point: Point(36, 113) }
}

test "a sliver can beat the button that the finger is centered on, as README.md warns" {
  screen = Screen(phone, [box(0, 18, 400, 44), box(0, 0, 400, 60, :inert), box(150, 0, 100, 60)])
  expect screen.resolve(Touch(200, 58, 20)) == hit_on(0, 200, 60)
}

test "every touch misses an empty screen" {
  expect Screen(phone, []).resolve(Touch(5, 5, 20)) == :miss
  expect Screen(Rect(5, 5, 0, 0), links()).resolve(Touch(5, 5, 200)) == :miss
}

test "a backdrop keeps touches from the page behind it" {
  screen = Screen(phone, links() + [Target { boxes: [phone], kind: :inert }])
  expect screen.resolve(Touch(50, 127, each(0, 20, 500))) == :miss
  expect screen.exposed_parts(1).is_empty()
}

test "a palm across distant targets misses" {
  corners = [Rect(0, 0, 20, 20), Rect(380, 780, 20, 20)].map(box => Target { boxes: [box] })
  expect Screen(phone, corners).resolve(Touch(200, 400, 600)) == :miss
}

test "a finger that's wider than min_size gets more zoom, and more room around the contenders" {
  (radius, zoom) = each((26, 3), (27, 4))  // A link is 18 high, and the fingers are 53 and 55.
  :magnify(magnifier) =
    Screen(phone, links(), 10).resolve(Touch(50, 118, radius)) else panic("a tie")
  expect magnifier.zoom == zoom and magnifier.region.width() == 2 * radius + 1
}

// Each is the way from the middle of a screen to one of its edges.
const directions = [(-1, 0), (1, 0), (0, -1), (0, 1)]

// A card fills a square screen, and has a button in its middle.
fn card_and_button() -> Screen {
  bounds = Rect(-100, -100, 201, 201)
  Screen(bounds, [Target { boxes: [bounds] }, Target { boxes: [Rect(-20, -20, 41, 41)] }])
}

test "a touch that hangs off the screen is still wholly on a target, wherever the offset points" {
  (x, y) = each(directions)
  to_button = Offset { x: 98 * x, y: 98 * y }
  expect card_and_button().resolve(Touch(98 * x, 98 * y, 10), to_button) is :hit(hit)
    and hit.target == 0
}

test "a second try that hangs off the view is still wholly on a target" {
  screen = card_and_button()
  :magnify(magnifier) = screen.resolve(Touch(21, 0, 20)) else panic("the touch is on both")
  view = magnifier.view
  button = magnifier.to_view(Rect(0, 0, 1, 1))
  touch = each(
    Touch(view.left, button.top, 2),
    Touch(view.right - 1, button.top, 2),
    Touch(button.left, view.top, 2),
    Touch(button.left, view.bottom - 1, 2),
  )
  to_button = Offset { x: touch.center.x - button.left, y: touch.center.y - button.top }
  expect screen.retry(magnifier, touch, to_button)?.target == 0
}

// Its region is 89 by 90 from (6, 73), and it shows at three times the size from (0, 0). So the
// line between the first two links is at y = 135 in the view.
fn magnifier_on(screen: Screen) -> Magnifier {
  :magnify(magnifier) = screen.resolve(Touch(50, 118, 20)) else panic("the touch is between links")
  expect magnifier.region == Rect(6, 73, 89, 90) and magnifier.view == Rect(0, 0, 267, 270)
  magnifier
}

test "a second try tells the links apart, and gives a point on the real screen" {
  screen = Screen(phone, links())
  magnifier = magnifier_on(screen)
  expect screen.retry(magnifier, Touch(90, 120, 20)) == Hit { target: 0, point: Point(36, 113) }
  expect screen.retry(magnifier, Touch(90, 150, 20)) == Hit { target: 1, point: Point(36, 123) }
}

test "the offset isn't magnified" {
  screen = Screen(phone, links())
  hit = screen.retry(magnifier_on(screen), Touch(90, 141, 20), Offset { y: 12 })
  expect hit == Hit { target: 0, point: Point(36, 116) }
}

test "a second try misses on a blank, and outside the view" {
  screen = Screen(phone, links())
  expect screen.retry(magnifier_on(screen), each(Touch(90, 30, 20), Touch(270, 110, 20))) is none
}

test "the better target wins a close second try, unless it's destructive" {
  var targets = links()
  targets[1].kind = :destructive
  screen = Screen(phone, targets)
  magnifier = magnifier_on(screen)
  expect screen.retry(magnifier, Touch(90, 134, 20))?.target == 0
  expect screen.retry(magnifier, Touch(90, 135, 20)) is none
  expect screen.retry(magnifier, Touch(90, 145, 20))?.target == 1
}

test "the earlier target wins a tied second try, unless it's destructive" {
  upper = Target { boxes: [Rect(0, 100, 200, 18)] }
  lower = Target { boxes: [Rect(0, 119, 200, 18)] }
  (first, second) = each((upper, lower), (lower, upper))
  screen = Screen(phone, [first, second])
  :magnify(magnifier) = screen.resolve(Touch(50, 118, 20)) else panic("the touch is between them")
  gap = magnifier.to_view(Rect(50, 118, 1, 1))
  expect gap.height() == 3 and magnifier.contenders == [0, 1]
  tie = Touch(gap.left, gap.top + 1, 20)
  expect screen.retry(magnifier, tie)?.target == 0
  expect Screen(phone, [first, Target { ..second, kind: :destructive }])
      .retry(magnifier, tie)?.target
    == 0
  expect Screen(phone, [Target { ..first, kind: :destructive }, second]).retry(magnifier, tie)
    is none
}

test "a target that was covered since the magnifier opened doesn't win" {
  magnifier = magnifier_on(Screen(phone, links()))
  later = Screen(phone, links() + [Target { boxes: [phone], kind: :inert }])
  expect later.retry(magnifier, Touch(90, 110, 20)) is none
}

test "a learned habit settles a touch that was in doubt" {
  screen = Screen(phone, links())
  low_touch = Touch(50, 118, 20)
  var habit = Habit()
  expect screen.resolve(low_touch, habit.offset()) is :magnify(_)
  for _ in 0..10 { screen.learn(edit habit, low_touch, 0) }
  expect screen.resolve(low_touch, habit.offset()) == :hit(Hit { target: 0, point: Point(50, 111) })
}

test "a stray touch moves a restored habit further than the one that was saved" {
  screen = Screen(phone, [box(100, 300, 21, 21)])
  var habit = Habit()
  for _ in 0..200 { screen.learn(edit habit, Touch(110, 310, 20), 0) }
  expect habit.offset() == Offset {}

  var restored = Habit(habit.offset())
  stray = Touch(110, 282, 20)
  screen.learn(edit habit, stray, 0)
  screen.learn(edit restored, stray, 0)
  expect habit.offset() == Offset { y: -1 } and restored.offset() == Offset { y: -7 }
}

// The person lands just where they aim, first on another target and then on one of the links.
test "taps in the middle of what shows of a target don't teach a habit" {
  wrapped = [Target { boxes: [Rect(250, 300, 150, 18), Rect(0, 326, 90, 18)] }]
  rim = [
    Target { boxes: [Rect(300, 306, 44, 44)] },
    Target { boxes: [Rect(306, 312, 80, 80)], kind: :inert },
  ]

  screen = Screen(phone, links() + each(wrapped, rim))
  var habit = Habit()
  for _ in 0..40 { screen.learn(edit habit, Touch(322, 308, 20), 3) }
  expect screen.resolve(Touch(50, 108, 20), habit.offset())
    == :hit(Hit { target: 0, point: Point(50, 108) })
  expect habit.offset() == Offset {}
}

test "the hidden middle of a link has no margin" {
  link = Target { boxes: [Rect(0, 100, 400, 18)] }
  popup = Target { boxes: [Rect(10, 100, 380, 300)], kind: :inert }
  screen = Screen(phone, [link, popup])
  expect screen.resolve(Touch(200, 92, 5)) == :miss
  expect screen.resolve(Touch(5, 92, 5)) == :hit(Hit { target: 0, point: Point(5, 100) })
}
