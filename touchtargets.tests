const phone = Rect(0, 0, 400, 800)

fn links() -> List<Target> {
  List.filled_by(3, i => Target { boxes: [Rect(0, 100 + 18 * i, 200, 18)] })
}

test "a touch is a hit, a miss or a magnifier" {
  screen = Screen(phone, links())
  expect screen.resolve(Touch(50, 127, 20)) == :hit(Hit { target: 1, point: Point(50, 127) })
  expect screen.resolve(Touch(300, 127, 20)) == :miss
  expect screen.resolve(Touch(50, 118, 20)) is :magnify(magnifier)
    and magnifier.contenders == [1, 0]
}

test "every touch misses an empty screen" {
  expect Screen(phone, []).resolve(Touch(5, 5, 20)) == :miss
  expect Screen(Rect(5, 5, 0, 0), links()).resolve(Touch(5, 5, 200)) == :miss
}

test "a backdrop keeps touches from the page behind it" {
  screen = Screen(phone, links() + [Target { boxes: [phone], kind: :inert }])
  expect screen.resolve(Touch(50, 127, each(0, 20, 500))) == :miss
  expect screen.exposed_parts(1).is_empty()
}

test "a palm across distant targets misses" {
  corners = [Rect(0, 0, 20, 20), Rect(380, 780, 20, 20)].map(box => Target { boxes: [box] })
  expect Screen(phone, corners).resolve(Touch(200, 400, 600)) == :miss
}
