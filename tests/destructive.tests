// What it takes to choose a destructive target.
import touchtargets { Hit, Kind, Magnifier, Offset, Point, Rect, Screen, Target, Touch }

const phone = Rect(0, 0, 400, 800)

fn box(left: Int, top: Int, width: Int, height: Int, kind: Kind = :ordinary) -> Target {
  Target { boxes: [Rect(left, top, width, height)], kind }
}

// The magnifier asks about two links. Its view also shows the top 3 units of a Delete button.
fn links_over_delete() -> (Screen, Magnifier) {
  delete = box(0, 444, 400, 100, :destructive)
  screen = Screen(phone, [box(0, 382, 400, 18), box(0, 400, 400, 18), delete])
  :magnify(magnifier) = screen.resolve(Touch(200, 400, 20)) else panic("it's between the links")
  strip = magnifier.to_view(delete.boxes[0])
  expect magnifier.contenders == [1, 0] and strip.top == 532 and strip.bottom == 535
  (screen, magnifier)
}

test "a second try that's beside one that wasn't asked about misses, wherever the aim is" {
  (screen, magnifier) = links_over_delete()
  (y, slip) = each((518, 0), (531, 0), (526, -7))
  expect screen.retry(magnifier, Touch(200, y, 20), Offset { y: slip }) is none
}

test "a second try that's centered on it chooses it, as it does a link" {
  (screen, magnifier) = links_over_delete()
  expect screen.retry(magnifier, Touch(200, 532, 20)) == Hit { target: 2, point: Point(200, 444) }
  expect screen.retry(magnifier, Touch(200, 427, 20)) == Hit { target: 1, point: Point(200, 409) }
}

test "the offset doesn't matter if the finger is centered on it" {
  (screen, magnifier) = links_over_delete()
  expect screen.retry(magnifier, Touch(200, 532, 20), Offset { y: 6 })?.target == 2
}

test "the next best target doesn't take its place, and an ordinary strip needs no such care" {
  (_, magnifier) = links_over_delete()
  others = [box(0, 382, 400, 18), box(205, 400, 195, 44)]
  touch = Touch(200, 526, 20)
  expect Screen(phone, others).retry(magnifier, touch)?.target == 1
  expect Screen(phone, others + [box(0, 444, 400, 100)]).retry(magnifier, touch)?.target == 2
  expect Screen(phone, others + [box(0, 444, 400, 100, :destructive)]).retry(magnifier, touch)
    is none
}

test "a second try needn't be centered on one that was asked about" {
  bin = box(300, 100, 16, 16, :destructive)
  screen = Screen(phone, [bin])
  :magnify(magnifier) = screen.resolve(Touch(308, 122, 6)) else panic("it's in the margin")
  expect magnifier.contenders == [0] and magnifier.to_view(bin.boxes[0]).bottom == 135
  expect screen.retry(magnifier, Touch(265, 139, 20)) == Hit { target: 0, point: Point(308, 115) }
}

test "one point of contact is enough if the offset puts the aim on it" {
  screen = Screen(phone, [box(0, 0, 400, 100, :destructive), box(0, 100, 400, 100)])
  expect screen.resolve(Touch(200, 104, 5), Offset { y: 9 }) is :hit(hit) and hit.target == 0
}

test "it beats the thin rim that the finger is centered on, but not a strip that's as thin" {
  (top, winner) = each((104, 1), (100, 0))
  screen = Screen(phone, [box(100, 100, 200, 200), box(104, top, 250, 250, :destructive)])
  expect screen.resolve(Touch(102, 200, 20)) is :hit(hit) and hit.target == winner
}
