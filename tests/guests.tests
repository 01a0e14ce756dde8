// Small controls that name the row, chip or card that they sit on.
import touchtargets { Hit, Kind, Offset, Outcome, Point, Rect, Screen, Target, Touch }

const phone = Rect(0, 0, 400, 800)

fn box(
  left: Int,
  top: Int,
  width: Int,
  height: Int,
  kind: Kind = :ordinary,
  host: Int? = none,
) -> Target {
  Target { boxes: [Rect(left, top, width, height)], kind, host }
}

fn hit_on(target: Size, x: Int, y: Int) -> Outcome { :hit(Hit { target, point: Point(x, y) }) }

fn contenders(outcome: Outcome) -> List<Size> {
  if outcome is :magnify(magnifier) { magnifier.contenders } else { [] }
}

fn without_hosts(targets: [Target]) -> Screen {
  Screen(phone, targets.map(target => Target { ..target, host: none }))
}

const row = 0
const star = 1
const bin = 2

fn mail() -> List<Target> {
  [
    box(0, 100, 400, 52),
    box(322, 118, 16, 16, host: row),
    box(354, 118, 16, 16, :destructive, host: row),
    box(0, 152, 400, 52),
  ]
}

test "a finger on the edge of a star gets it, with no magnifier for the row" {
  expect Screen(phone, mail()).resolve(Touch(322, 118, 20)) == hit_on(star, 322, 118)
  expect contenders(without_hosts(mail()).resolve(Touch(322, 118, 20))) == [row, star]
}

test "a destructive guest gets no such help" {
  screen = Screen(phone, mail())
  expect contenders(screen.resolve(Touch(354, 126, 15))) == [bin, row]
  expect screen.resolve(Touch(362, 126, 15)) == hit_on(bin, 362, 126)
}

test "nor does a guest that only the offset puts the aim on" {
  screen = Screen(phone, mail())
  expect screen.resolve(Touch(322, 153, 20), Offset { y: 35 }) == hit_on(star, 322, 118)
  expect contenders(screen.resolve(Touch(322, 154, 20), Offset { y: 36 })) == [row, star]
}

test "a guest's hosts stand aside at any depth, and other targets don't" {
  card = box(10, 400, 380, 200)
  chip = box(97, 426, 14, 14, host: 0)
  cross = box(98, 427, 12, 12, host: 1)
  touch = Touch(98, 427, 20)
  expect contenders(without_hosts([card, chip, cross]).resolve(touch)) == [2, 0]
  expect Screen(phone, [card, chip, cross]).resolve(touch) == hit_on(2, 98, 427)

  neighbor = box(85, 427, 12, 12, host: each(0, none))
  expect contenders(Screen(phone, [card, chip, cross, neighbor]).resolve(touch)) == [2, 3]
}

test "a destructive neighbor doesn't win because the host stood aside" {
  targets = [
    box(0, 0, 400, 400),
    box(100, 100, 200, 200, host: 0),
    box(104, 104, 250, 250, :destructive, host: 0),
  ]

  expect contenders(Screen(phone, targets).resolve(Touch(102, 200, 20))) == [2, 1]
}

test "a second try takes no account of hosts" {
  screen = Screen(phone, mail())
  :magnify(magnifier) = screen.resolve(Touch(354, 126, 15)) else panic("it's the bin's edge")
  image = magnifier.to_view(mail()[star].boxes[0])
  expect screen.retry(magnifier, Touch(image.left, image.top, 15))?.target == row
}
