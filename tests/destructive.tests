// What it takes to choose a destructive target.
import touchtargets { Hit, Kind, Magnifier, Offset, Point, Rect, Screen, Target, Touch }
import ./helpers { box, contenders, hit_on, phone }

test "a tap on a toolbar or a dialog asks about the row behind it" {
  (row, panel, y) = each(
    (box(0, 17, 400, 44, :destructive), box(0, 0, 400, 60, :inert), 45),
    (box(0, 200, 400, 100, :destructive), box(40, 250, 320, 200, :inert), 254),
  )

  expect contenders(Screen(phone, [row, panel]).resolve(Touch(200, y, 20))) == [0]
}

test "a tap in the gap beside Keep asks about the cross" {
  screen = Screen(phone, [box(100, 300, 100, 44), box(202, 314, 12, 12, :destructive)])
  expect contenders(screen.resolve(Touch(200, 320, 20))) == [1]
}

fn lone_bin(kind: Kind = :destructive) -> Screen { Screen(phone, [box(300, 100, 16, 16, kind)]) }

test "a distant palm, or a finger that's one unit out, asks about a bin" {
  touch = each(Touch(308, 250, 200), Touch(308, 116, 20))
  expect contenders(lone_bin().resolve(touch, recent: each(none, 0))) == [0]
}

test "a bin wins at once if the aim is on it, or if the finger is wholly on it" {
  expect lone_bin().resolve(Touch(308, 115, 20)) == hit_on(0, 308, 115)
  expect lone_bin().resolve(Touch(308, 120, 20), Offset { y: 6 }) == hit_on(0, 308, 114)
  expect lone_bin().resolve(Touch(308, 112, 3), Offset { y: -10 }) == hit_on(0, 308, 115)
}

test "a palm that's aimed on a bin chooses it, as README.md warns" {
  expect lone_bin().resolve(Touch(308, 108, 200)) == hit_on(0, 308, 108)
}

test "the aim needn't be on a bin in a second try, or on an ordinary target in a first" {
  :magnify(magnifier) = lone_bin().resolve(Touch(308, 135, 20)) else panic("it's a graze")
  expect lone_bin().retry(magnifier, Touch(265, 136, 20))
    == Hit { target: 0, point: Point(308, 115) }
  expect lone_bin(:ordinary).resolve(Touch(308, 116, 20)) == hit_on(0, 308, 115)
}

test "the aim may be on any box of a destructive target, even one that doesn't score best" {
  delete = Target { boxes: [Rect(100, 100, 200, 200), Rect(95, 195, 4, 10)], kind: :destructive }
  expect Screen(phone, [delete]).resolve(Touch(100, 200, 20)) == hit_on(0, 98, 200)
}

test "a palm between two boxes of a destructive target asks, however far apart they are" {
  delete = Target { boxes: [Rect(40, 400, 20, 20), Rect(340, 400, 20, 20)], kind: :destructive }
  expect contenders(Screen(phone, [delete]).resolve(Touch(200, 410, 400))) == [0]
}

// The magnifier asks about two links. Its view also shows the top 3 units of a Delete button.
fn links_over_delete() -> (Screen, Magnifier) {
  delete = box(0, 444, 400, 100, :destructive)
  screen = Screen(phone, [box(0, 382, 400, 18), box(0, 400, 400, 18), delete])
  :magnify(magnifier) = screen.resolve(Touch(200, 400, 20)) else panic("it's between the links")
  strip = magnifier.to_view(delete.boxes[0])
  expect magnifier.contenders == [1, 0] and strip.top == 532 and strip.bottom == 535
  (screen, magnifier)
}

test "a second try beside a Delete that wasn't asked about misses, wherever the aim is" {
  (screen, magnifier) = links_over_delete()
  (y, slip) = each((518, 0), (531, 0), (526, -7))
  expect screen.retry(magnifier, Touch(200, y, 20), Offset { y: slip }) is none
}

test "a second try chooses the link that it's centered on, or a Delete that wasn't asked about" {
  (screen, magnifier) = links_over_delete()
  expect screen.retry(magnifier, Touch(200, 532, 20)) == Hit { target: 2, point: Point(200, 444) }
  expect screen.retry(magnifier, Touch(200, 427, 20)) == Hit { target: 1, point: Point(200, 409) }
}

test "a second try centered on a Delete that wasn't asked about gets it despite an offset" {
  (screen, magnifier) = links_over_delete()
  expect screen.retry(magnifier, Touch(200, 532, 20), Offset { y: 6 })?.target == 2
}

test "a second try beside a strip gets it if it's ordinary, and nothing at all if it's destructive" {
  (_, magnifier) = links_over_delete()
  others = [box(0, 382, 400, 18), box(205, 400, 195, 44)]
  touch = Touch(200, 526, 20)
  expect Screen(phone, others).retry(magnifier, touch)?.target == 1
  expect Screen(phone, others + [box(0, 444, 400, 100)]).retry(magnifier, touch)?.target == 2
  expect Screen(phone, others + [box(0, 444, 400, 100, :destructive)]).retry(magnifier, touch)
    is none
}

test "a second try needn't be centered on a bin that was asked about" {
  bin = box(300, 100, 16, 16, :destructive)
  screen = Screen(phone, [bin])
  :magnify(magnifier) = screen.resolve(Touch(308, 122, 6)) else panic("it's in the margin")
  expect magnifier.contenders == [0] and magnifier.to_view(bin.boxes[0]).bottom == 135
  expect screen.retry(magnifier, Touch(265, 139, 20)) == Hit { target: 0, point: Point(308, 115) }
}

test "one point of contact is enough if the offset puts the aim on a destructive target" {
  screen = Screen(phone, [box(0, 0, 400, 100, :destructive), box(0, 100, 400, 100)])
  expect screen.resolve(Touch(200, 104, 5), Offset { y: 9 }) is :hit(hit) and hit.target == 0
}

test "a Delete wins at once if the offset puts the aim on it, or if the finger is wholly on it" {
  screen = Screen(phone, [box(0, 0, 400, 100, :destructive), box(0, 100, 400, 100)])
  expect screen.resolve(Touch(200, 103, 15), Offset { y: 6 }) == hit_on(0, 200, 97)
  expect screen.resolve(Touch(200, 90, 5), Offset { y: -15 }) == hit_on(0, 200, 99)
}

// A Delete panel covers all of a card but a rim of 4 units, at its top and its left.
fn card_under_delete(kind: Kind) -> Screen {
  Screen(phone, [box(100, 100, 200, 200, kind), box(104, 104, 250, 250, :destructive)])
}

test "an aim on the rim of a card that a Delete covers is a close call" {
  screen = card_under_delete(each(:ordinary, :destructive))
  (x, slip) = each((102, 0), (110, 8))
  expect screen.resolve(Touch(x, 200, 20), Offset { x: slip }) is :magnify(magnifier)
    and magnifier.contenders == [1, 0]
}

test "a Delete over a card wins if the aim is on it, and is asked about alone from an inert rim" {
  expect card_under_delete(:ordinary).resolve(Touch(110, 200, 20)) == hit_on(1, 110, 200)
  expect contenders(card_under_delete(:inert).resolve(Touch(102, 200, 20))) == [1]
}

test "an aim on a card that shows only a thin strip beside a Delete gets the card" {
  screen = Screen(phone, [box(100, 100, 200, 200), box(104, 100, 250, 250, :destructive)])
  expect screen.resolve(Touch(102, 200, 20)) == hit_on(0, 102, 200)
}

test "an aim just inside a button that overlaps a Delete is a close call, and either can then win" {
  screen = Screen(phone, [box(139, 305, 90, 24, :destructive), box(123, 311, 150, 44)])
  :magnify(magnifier) = screen.resolve(Touch(178, 311, 15)) else panic("the aim is on the button")
  expect magnifier.contenders == [0, 1]

  (target, y) = each((0, 310), (1, 311))
  image = magnifier.to_view(Rect(178, y, 1, 1))
  expect screen.retry(magnifier, Touch(image.left, image.top, 0))
    == Hit { target, point: Point(178, y) }
}

test "a second try that's aimed at another target misses a Delete, even one that was asked about" {
  button = box(0, 102, 400, 100)
  screen = Screen(phone, [box(0, 100, 400, 2, :destructive), button])
  :magnify(magnifier) = screen.resolve(Touch(200, 66, 40)) else panic("it's a graze")
  expect magnifier.contenders == [0]

  edge = magnifier.to_view(button.boxes[0]).top
  expect screen.retry(magnifier, Touch(200, edge - 1, 40))?.target == 0
  expect screen.retry(magnifier, Touch(200, edge, 40)) is none
  expect screen.retry(magnifier, Touch(200, edge - 1, 40), Offset { y: -1 }) is none
}

test "a palm misses if the aim is too far from a Delete for a magnifier to show both" {
  panel = box(4, 4, 396, 796, :inert)
  delete = box(300, 400, 20, 20, :destructive)
  palm = Touch(2, 400, 1000)
  expect contenders(Screen(phone, [panel, delete]).resolve(palm)) == [1]
  expect Screen(phone, [box(0, 0, 400, 800), panel, delete]).resolve(palm) == :miss
}

test "a double tap can get a bin that the magnifier didn't ask about" {
  bin = box(354, 18, 16, 16, :destructive)
  screen = Screen(phone, [box(0, 0, 400, 52), box(0, 52, 400, 52), bin])
  touch = Touch(338, 52, 15)
  :magnify(magnifier) = screen.resolve(touch) else panic("it's between the rows")
  expect magnifier.contenders == [1, 0] and magnifier.to_view(bin.boxes[0]).has(touch.center)
  expect screen.retry(magnifier, touch) == Hit { target: 2, point: Point(362, 24) }
}

test "a double tap on a toolbar misses the row behind it, which a second try can still get" {
  screen = Screen(phone, [box(0, 17, 400, 44, :destructive), box(0, 0, 400, 60, :inert)])
  touch = Touch(200, 45, 20)
  :magnify(magnifier) = screen.resolve(touch) else panic("the aim isn't on the row")
  expect screen.retry(magnifier, touch) is none
  expect screen.retry(magnifier, Touch(200, 355, 20)) == Hit { target: 0, point: Point(201, 60) }
}

test "a touch beside a bin misses if the screen is too thin to magnify" {
  thin = Screen(Rect(0, 0, 400, 1), [box(100, 0, 16, 1, :destructive)])
  expect thin.resolve(Touch(115, 0, 20)) == hit_on(0, 115, 0)
  expect thin.resolve(Touch(116, 0, 20)) == :miss

  thicker = Screen(Rect(0, 0, 400, 2), [box(100, 0, 16, 2, :destructive)])
  expect contenders(thicker.resolve(Touch(116, 0, 20))) == [0]
}
