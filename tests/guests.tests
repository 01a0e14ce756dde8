// Small controls that name the row, chip or card that they sit on.
import random
import touchtargets { Habit, Offset, Outcome, Point, Rect, Screen, Target, Touch }
import /src/geometry { bounding_box }
import /src/hosts { host_of }
import /src/scenes { nested_targets, points_of, small_screen, without_hosts }
import ./helpers { box, contenders, hit_on, phone }

fn unnamed(targets: [Target]) -> Screen { Screen(phone, without_hosts(targets)) }

const row = 0
const star = 1
const bin = 2

fn mail() -> List<Target> {
  [
    box(0, 100, 400, 52),
    box(322, 118, 16, 16, host: row),
    box(354, 118, 16, 16, :destructive, host: row),
    box(0, 152, 400, 52),
  ]
}

test "a finger on the edge of a star gets it, with no magnifier for the row" {
  expect Screen(phone, mail()).resolve(Touch(322, 118, 20)) == hit_on(star, 322, 118)
  expect contenders(unnamed(mail()).resolve(Touch(322, 118, 20))) == [row, star]
}

test "a row doesn't stand aside for a finger on the edge of its bin" {
  screen = Screen(phone, mail())
  expect contenders(screen.resolve(Touch(354, 126, 15))) == [bin, row]
  expect screen.resolve(Touch(362, 126, 15)) == hit_on(bin, 362, 126)
}

test "a row doesn't stand aside for a star that's aimed at but isn't touched" {
  screen = Screen(phone, mail())
  expect screen.resolve(Touch(322, 153, 20), Offset { y: 35 }) == hit_on(star, 322, 118)
  expect contenders(screen.resolve(Touch(322, 154, 20), Offset { y: 36 })) == [row, star]
}

test "a guest's hosts stand aside at any depth, and other targets don't" {
  card = box(10, 400, 380, 200)
  chip = box(97, 426, 14, 14, host: 0)
  cross = box(98, 427, 12, 12, host: 1)
  touch = Touch(98, 427, 20)
  expect contenders(unnamed([card, chip, cross]).resolve(touch)) == [2, 0]
  expect Screen(phone, [card, chip, cross]).resolve(touch) == hit_on(2, 98, 427)

  neighbor = box(85, 427, 12, 12, host: each(0, none))
  expect contenders(Screen(phone, [card, chip, cross, neighbor]).resolve(touch)) == [2, 3]
}

test "a destructive neighbor doesn't win because the host stood aside" {
  targets = [
    box(0, 0, 400, 400),
    box(100, 100, 200, 200, host: 0),
    box(104, 104, 250, 250, :destructive, host: 0),
  ]

  expect contenders(Screen(phone, targets).resolve(Touch(102, 200, 20))) == [2, 1]
}

test "a second try takes no account of hosts" {
  screen = Screen(phone, mail())
  :magnify(magnifier) = screen.resolve(Touch(354, 126, 15)) else panic("it's the bin's edge")
  image = magnifier.to_view(mail()[star].boxes[0])
  expect screen.retry(magnifier, Touch(image.left, image.top, 15))?.target == row
}

test "a row gives way to a near miss of its star, even one that overlaps the next row" {
  (touch, x, y) = each(
    (Touch(312, 126, 10), 322, 126),
    (Touch(308, 126, 20), 322, 126),
    (Touch(330, 146, 20), 330, 133),
  )

  expect Screen(phone, mail()).resolve(touch) == hit_on(star, x, y)
  expect unnamed(mail()).resolve(touch) == hit_on(row, touch.center.x, touch.center.y)
}

test "a row doesn't give way if the finger is wholly on it, or the aim is outside a star's margin" {
  (x, radius) = each((312, 9), (307, 20), (321, 0))
  expect Screen(phone, mail()).resolve(Touch(x, 126, radius)) == hit_on(row, x, 126)
}

test "for a row to give way, the aim has to be in a star's margin, and the finger has to touch it" {
  screen = Screen(phone, mail())
  expect screen.resolve(Touch(330, 148, 15), Offset { y: 8 }) == hit_on(star, 330, 133)
  expect screen.resolve(Touch(330, 150, 15), Offset { y: 10 }) == hit_on(row, 330, 140)
}

test "a near miss of a bin, or of two guests, asks about them and then the row" {
  (x, expected) = each((372, [bin, row][..]), (345, [star, bin, row][..]))
  screen = Screen(phone, mail())
  :magnify(magnifier) = screen.resolve(Touch(x, 126, 15)) else panic("the row gives way")
  expect magnifier.contenders == expected
  expect unnamed(mail()).resolve(Touch(x, 126, 15)) == hit_on(row, x, 126)

  for target in expected {
    images = screen.exposed_parts(target).map(part => magnifier.to_view(part))
    spots = images.flat_map(image => points_of(image))
    expect not spots.is_empty()
    for spot in spots {
      expect screen.retry(magnifier, Touch(spot.x, spot.y, 0))?.target == target
    }
  }
}

test "README.md's row gives what it says" {
  screen = Screen(phone, mail()[..3])
  expect screen.resolve(Touch(312, 126, 10)) == hit_on(star, 322, 126)
  expect contenders(screen.resolve(Touch(372, 126, 15))) == [bin, row]
  expect screen.resolve(Touch(312, 126, 9)) == hit_on(row, 312, 126)
}

fn chip_with_cross() -> List<Target> { [box(100, 300, 54, 26), box(136, 307, 12, 12, host: 0)] }

test "a chip keeps its middle" {
  screen = Screen(phone, chip_with_cross())
  expect screen.resolve(Touch(133, 313, 15)) == hit_on(0, 133, 313)
  expect screen.resolve(Touch(138, 302, 15)) == hit_on(0, 138, 302)
  expect screen.resolve(Touch(139, 302, 15)) == hit_on(1, 139, 307)
  expect screen.resolve(Touch(138, 301, 15)) == hit_on(1, 138, 307)
}

test "a chip keeps a quarter of min_size around its middle, rounded down" {
  (min_size, last) = each((43, 137), (47, 138), (48, 139))
  screen = Screen(phone, chip_with_cross(), min_size)
  expect screen.resolve(Touch(last, 303, 15)) == hit_on(0, last, 303)
  expect screen.resolve(Touch(last + 1, 303, 15)) == hit_on(1, last + 1, 307)
}

test "the middle is that of all that's exposed of the host, rounded down" {
  two_boxes = Target { boxes: [Rect(100, 300, 20, 27), Rect(120, 300, 35, 27)] }
  clipped = Target { boxes: [Rect(0, 300, 155, 90)], clip: Rect(100, 0, 300, 327) }
  screen = Screen(phone, [each(two_boxes, clipped), chip_with_cross()[1]])
  expect screen.resolve(Touch(138, 302, 15)) == hit_on(0, 138, 302)
  expect screen.resolve(Touch(139, 302, 15)) == hit_on(1, 139, 307)
}

test "a card gives way to a chip, and both do to the chip's cross" {
  screen = Screen(phone, [
    box(10, 400, 380, 200),
    box(30, 420, 86, 26, host: 0),
    box(98, 427, 12, 12, host: 1),
  ])

  expect screen.resolve(Touch(60, 452, 15)) == hit_on(1, 60, 445)
  expect screen.resolve(Touch(90, 433, 15)) == hit_on(2, 98, 433)
  expect contenders(screen.resolve(Touch(120, 433, 15))) == [1, 2, 0]
}

test "a row gives way even if it's destructive" {
  targets = [box(0, 100, 400, 52, each(:ordinary, :destructive)), mail()[star]]
  expect Screen(phone, targets).resolve(Touch(312, 126, 15)) == hit_on(star, 322, 126)
}

test "a row doesn't give way if the name is ignored, or a clip stops the star's margin" {
  named = mail()[star]
  other = each(
    Target { ..named, host: 9 },
    Target { ..named, host: star },
    Target { ..named, host: none },
    Target { ..named, clip: Rect(318, 100, 82, 52) },
  )

  expect Screen(phone, [mail()[row], other]).resolve(Touch(312, 126, 15)) == hit_on(row, 312, 126)
}

test "the guest that's touched has to be the one whose margin has the aim, at any of its boxes" {
  (near, large) = (Rect(322, 118, 16, 16), Rect(250, 104, 56, 44))
  touch = Touch(310, 126, 5)
  two_guests = [
    mail()[row],
    Target { boxes: [near], host: row },
    Target { boxes: [large], host: row },
  ]
  expect Screen(phone, two_guests).resolve(touch) == hit_on(row, 310, 126)

  one_guest = [mail()[row], Target { boxes: [near, large], host: row }]
  expect Screen(phone, one_guest).resolve(touch) == hit_on(1, 322, 126)
}

test "a palm misses if the guests are too far apart to magnify" {
  targets = [box(0, 100, 400, 52), box(20, 118, 16, 16, host: 0), box(322, 118, 16, 16, host: 0)]
  expect Screen(phone, targets).resolve(Touch(312, 126, 5000)) == :miss
}

test "a tile that's barely larger than its button gives way even at its corner" {
  targets = [box(100, 100, 44, 44), box(112, 112, 20, 20, host: 0)]
  expect Screen(phone, targets).resolve(Touch(100, 100, 20)) == hit_on(1, 112, 112)
  expect unnamed(targets).resolve(Touch(100, 100, 20)) == hit_on(0, 100, 100)
}

test "a group with no boxes links its star to the row, if it names the row" {
  (host, expected) =
    each<(Int?, Outcome)>((row, hit_on(2, 322, 126)), (none, hit_on(row, 312, 126)))
  targets = [box(0, 100, 400, 52), Target { boxes: [], host }, box(322, 118, 16, 16, host: 1)]
  expect Screen(phone, targets).resolve(Touch(312, 126, 10)) == expected
}

// These are rules 7 to 9 in NOTES.md, and that only a first try looks at hosts.
test "on varied screens, naming hosts does no harm, with any recent target or none" {
  var rng = random.new(each(1, 2)), changed = 0, middles = 0, settled = 0
  for _ in 0..2000 {
    (targets, min_size) = (nested_targets(edit rng), rng.between(0, 24))
    named = Screen(small_screen, targets, min_size)
    plain = Screen(small_screen, without_hosts(targets), min_size)
    var recents: List<Int?> = [none]
    for index in 0..targets.size { recents.push(index) }
    for _ in 0..10 {
      touch = Touch(rng.between(3, 20), rng.between(3, 20), rng.between(0, 8))
      offset = Offset { x: rng.between(-3, 3), y: rng.between(-3, 3) }
      aim = Point(touch.center.x - offset.x, touch.center.y - offset.y)
      (with_hosts, usual) = (named.resolve(touch, offset), plain.resolve(touch, offset))
      is_middle_hit =
        usual is :hit(hit) and is_on_middle(aim, plain.exposed_parts(hit.target), min_size)
      changed += Int(with_hosts != usual)
      middles += Int(is_middle_hit)

      for recent in recents {
        outcome = named.resolve(touch, offset, recent)
        plain_outcome = plain.resolve(touch, offset, recent)
        settled += Int(plain_outcome != usual)
        if outcome is :hit(hit) and targets[hit.target].kind is :destructive {
          expect outcome == plain_outcome
        }

        if is_middle_hit { expect outcome == usual }
        if not touches_a_guest(touch, named, targets) { expect outcome == plain_outcome }
      }

      :magnify(magnifier) = with_hosts else continue
      expect named.retry(magnifier, touch, offset) == plain.retry(magnifier, touch, offset)
      var habit = Habit(), plain_habit = Habit()
      target = magnifier.contenders[0]
      named.learn(edit habit, touch, target)
      plain.learn(edit plain_habit, touch, target)
      expect habit.offset() == plain_habit.offset()
      expect named.exposed_parts(target) == plain.exposed_parts(target)
    }
  }

  expect changed > 1000 and middles > 1000 and settled > 1000
}

fn is_on_middle(aim: Point, parts: [Rect], min_size: Int) -> Bool {
  extent = bounding_box(parts)
  parts.any(part => part.has(aim))
    and (aim.x - (extent.left + extent.right) / 2).abs() <= min_size / 4
    and (aim.y - (extent.top + extent.bottom) / 2).abs() <= min_size / 4
}

fn touches_a_guest(touch: Touch, screen: Screen, targets: [Target]) -> Bool {
  for index in 0..targets.size {
    is_touched = screen.exposed_parts(index).any(part => touch.overlaps(part))
    if is_touched and host_of(targets, index) is not none { return true }
  }

  false
}
