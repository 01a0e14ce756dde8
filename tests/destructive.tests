// How little contact can choose a destructive target. Each of these is an open question in
// NOTES.md, so they pin what happens today.
import touchtargets { Kind, Offset, Rect, Screen, Target, Touch }

const phone = Rect(0, 0, 400, 800)

fn box(left: Int, top: Int, width: Int, height: Int, kind: Kind = :ordinary) -> Target {
  Target { boxes: [Rect(left, top, width, height)], kind }
}

test "a large one that the view cuts to a sliver is pressed as easily as a small one" {
  button = Rect(0, 444, 400, 100)
  screen = Screen(phone, [
    box(0, 382, 400, 18),
    box(0, 400, 400, 18),
    Target { boxes: [button], kind: :destructive },
  ])

  expect screen.resolve(Touch(200, button.bottom + 13, 20)) is :magnify(_)
  :magnify(magnifier) = screen.resolve(Touch(200, 400, 20)) else panic("it's between the links")
  image = magnifier.to_view(button)
  expect image.height() == 3 and not magnifier.contenders.has(2)
  expect screen.retry(magnifier, Touch(200, image.top - 14, 20))?.target == 2
}

test "one point of contact is enough if the offset puts the aim on it" {
  screen = Screen(phone, [box(0, 0, 400, 100, :destructive), box(0, 100, 400, 100)])
  expect screen.resolve(Touch(200, 104, 5), Offset { y: 9 }) is :hit(hit) and hit.target == 0
}

test "it beats the thin rim that the finger is centered on, but not a strip that's as thin" {
  (top, winner) = each((104, 1), (100, 0))
  screen = Screen(phone, [box(100, 100, 200, 200), box(104, top, 250, 250, :destructive)])
  expect screen.resolve(Touch(102, 200, 20)) is :hit(hit) and hit.target == winner
}
