// These test `choose`, which is what the scores say. A first try has further rules, so it asks
// about some destructive targets that are sure here (see tests/destructive.tests).
import ./scenes { Place, Sketch, Span, painted, points_of, small_screen, targets_of }
import ./target { Target }
import /tests/helpers { box, phone }

fn choice(targets: [Target], touch: Touch, offset: Offset = Offset {}) -> Choice {
  choose(Layout(phone, targets), touch, offset, 44)
}

fn sure(target: Size, x: Int, y: Int) -> Choice { :sure(Hit { target, point: Point(x, y) }) }

fn Choice.contenders(self) -> List<Int> {
  if self is :unsure(all) { all.map(contender => Int(contender.target)) } else { [] }
}

fn rows() -> List<Target> { List.filled_by(3, i => box(0, 100 + 18 * i, 200, 18)) }

test "a finger that covers three links gets the one that it's centered on" {
  expect choice(rows(), Touch(50, 127, 20)) == sure(1, 50, 127)
}

test "a finger on the line between two links can't tell them apart" {
  expect choice(rows(), Touch(50, 118, 20)).contenders() == [1, 0]
}

test "the offset moves the choice and the point" {
  expect choice(rows(), Touch(50, 118, 20), Offset { x: 2, y: 9 }) == sure(0, 48, 109)
}

test "a near miss is corrected to the closest exposed point, and a far one isn't" {
  expect choice(rows(), Touch(210, 109, 12)) == sure(0, 199, 109)
  expect choice(rows(), Touch(230, 109, 12)) == :nothing
}

test "a touch wholly inside a target chooses it, even if the offset points at its neighbor" {
  targets = [box(0, 0, 50, 50), box(50, 0, 50, 50, each(:ordinary, :destructive))]
  expect choice(targets, Touch(55, 25, 5), Offset { x: 30 }) == sure(1, 50, 25)
  expect choice(targets, Touch(54, 25, 5), Offset { x: 30 }) == sure(0, 24, 25)
}

test "a small button on a large card can be chosen, and so can the card beside it" {
  targets = [box(0, 0, 300, 300), box(95, 95, 11, 11)]
  expect choice(targets, Touch(100, 100, 20)) == sure(1, 100, 100)
  expect choice(targets, Touch(115, 100, 20)) == sure(0, 115, 100)
}

test "the two lines of a wrapped link aren't rivals" {
  link = Target { boxes: [Rect(0, 100, 200, 18), Rect(0, 118, 90, 18)] }
  expect choice([link], Touch(50, 118, 20)) == sure(0, 50, 118)
}

test "a wrapped link's point is in the line that scored best, unless the touch is wholly on it" {
  link = Target { boxes: [Rect(0, 100, 200, 18), Rect(0, 130, 200, 18)] }
  expect choice([link], Touch(50, 122, 20)) == sure(0, 50, 117)
  expect choice([link], Touch(50, 126, 20)) == sure(0, 50, 130)
  expect choice([link], Touch(50, 109, 5), Offset { y: -18 }) == sure(0, 50, 130)
}

test "a destructive target needs more than a graze or an offset" {
  targets = [box(100, 100, 50, 50, :destructive)]
  expect choice(targets, Touch(101, 125, 10)) == sure(0, 101, 125)
  expect choice(targets, Touch(92, 125, 10)).contenders() == [0]
  expect choice(targets, Touch(85, 125, 10), Offset { x: -30 }).contenders() == [0]
}

test "by the scores alone, a destructive target is in doubt below a quarter of the pressure" {
  targets = [box(150, 0, 250, 400, :destructive)]
  expect choice(targets, Touch(121, 200, 100)) == sure(0, 150, 200)  // It gets 25.7%.
  expect choice(targets, Touch(120, 200, 100)).contenders() == [0]   // It gets 24.96%.
}

test "by the scores alone, a destructive target is sure at exactly a quarter, even from a panel" {
  strip = box(103, 0, 2, 400, :destructive)
  targets = [strip, box(0, 0, each(0, 103), 400, :inert)]
  expect choice(targets, Touch(100, 200, 4)) == sure(0, 103, 200)
}

test "a small target is chosen from its margin, with no contact" {
  expect choice([box(100, 100, 10, 10)], Touch(85, 105, 3)) == sure(0, 100, 105)
}

test "a margin goes by the aim, and not by the finger's center" {
  targets = [box(100, 100, 10, 10)]
  expect choice(targets, Touch(70, 105, 3), Offset { x: -15 }) == sure(0, 100, 105)
  expect choice(targets, Touch(85, 105, 3), Offset { x: 15 }) == :nothing
}

test "a destructive target isn't chosen from its margin" {
  expect choice([box(100, 100, 10, 10, :destructive)], Touch(85, 105, 3)).contenders() == [0]
}

test "where margins overlap the nearer target wins, and halfway neither does" {
  targets = [box(100, 100, 10, 10), box(125, 100, 10, 10)]
  expect choice(targets, Touch(113, 105, 2)) == sure(0, 109, 105)
  expect choice(targets, Touch(121, 105, 2)) == sure(1, 125, 105)
  expect choice(targets, Touch(117, 105, 2)).contenders() == [0, 1]
}

// A touch of radius 0 in the margins of two dots. A dot's score goes as 1 / (2 * distance + 1).
fn between_dots(to_left: Int, to_right: Int) -> Choice {
  choice([box(100 - to_left, 100, 1, 1), box(100 + to_right, 100, 1, 1)], Touch(100, 100, 0))
}

test "a rival has at least 70% of the best score" {
  expect between_dots(9, 13).contenders() == [0, 1]  // 19 / 27 is 70.4%.
  expect between_dots(13, 9).contenders() == [1, 0]
  expect between_dots(11, 16) == sure(0, 89, 100)  // 23 / 33 is 69.7%.
}

test "the target under the aim joins a destructive leader's rivals, once and in its place" {
  targets = [box(100, 100, 200, 200), box(104, 104, 250, 250, :destructive)]
  expect choice(targets + [box(0, 0, 99, 400)], Touch(102, 200, 20)).contenders() == [1, 2, 0]

  var links = rows()
  links[1].kind = :destructive
  expect choice(links, Touch(50, 118, 20)).contenders() == [1, 0]
  links[0].boxes = [Rect(0, 78, 200, 40)]
  expect choice(links, Touch(50, 117, 20)).contenders() == [1, 0]
}

test "the target under the aim doesn't join an ordinary leader, even one with a destructive rival" {
  targets = [box(100, 100, 200, 200), box(104, 104, 250, 250)]
  expect choice(targets, Touch(102, 200, 20)) == sure(1, 104, 200)
  expect choice(targets + [box(0, 0, 99, 400, :destructive)], Touch(102, 200, 20)).contenders()
    == [1, 2]
}

test "a destructive target that's only grazed brings in the target under the aim too" {
  targets = [
    box(100, 100, 200, 200),
    box(101, 101, 250, 250, :inert),
    box(110, 0, 90, 400, :destructive),
  ]
  expect choice(targets, Touch(100, 200, 20)).contenders() == [2, 0]
}

test "a margin beats a graze of a large neighbor, but not a press" {
  targets = [box(100, 100, 10, 10), box(125, 50, 100, 100)]
  expect choice(targets, Touch(118, 105, 8)) == sure(0, 109, 105)
  expect choice(targets, Touch(124, 105, 8)) == sure(1, 125, 105)
}

test "a touch that's centered off the screen misses" {
  expect choice([box(0, 0, 50, 50)], Touch(-1, 25, 20)) == :nothing
}

type Radius = Int where 0 <= it <= 6
type Slip = Int where -8 <= it <= 8

test "a choice keeps the rules on a painted screen" (
  sketches: List<Sketch>,
  y: Place,
  radius: Radius,
  across: Slip,
  down: Slip,
  min_size: Span,
) {
  targets = targets_of(sketches)
  layout = Layout(small_screen, targets)
  canvas = painted(small_screen, targets)
  for x in -2..26 {
    under = points_of(Rect(x - radius, y - radius, 2 * radius + 1, 2 * radius + 1))
      .filter(p => (p.x - x).pow(2) + (p.y - y).pow(2) <= radius.pow(2))
      .filter(p => small_screen.has(p))
      .map(p => canvas.get(p) else -1)
    result = choose(layout, Touch(x, y, radius), Offset { x: across, y: down }, min_size)
    if not small_screen.has(Point(x, y)) {
      expect result == :nothing
      continue
    }

    if result is :sure(hit) {
      expect canvas.get(hit.point) == hit.target and targets[hit.target].kind != :inert
      expect targets[hit.target].kind != :destructive or under.has(hit.target)

      // The correction never carries a touch further than the finger, the habit and a margin reach.
      aim = Point((x - across).clamp(0, 23), (y - down).clamp(0, 23))
      reach = max(radius + across.abs() + down.abs(), min_size)
      expect hit.point.squared_distance(aim) <= reach * reach

      if targets[hit.target].kind is :destructive and canvas.get(aim) is some(other) {
        expect other == hit.target
          or targets[other].kind is :inert
          or under.all(i => i == hit.target)
      }
    }

    if under[0] >= 0 and under.all(i => i == under[0]) and targets[under[0]].kind != :inert {
      expect result is :sure(hit) and hit.target == under[0]
    }
  }
}
