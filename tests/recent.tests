// Taps that come just after another, with the target that it chose passed as the recent one.
import touchtargets { Offset, Rect, Screen, Target, Touch }
import /src/scenes { without_hosts }
import ./helpers { box, contenders, hit_on, phone }

const up = 0
const down = 1
const button = 2

fn arrows() -> Screen {
  Screen(phone, [box(100, 300, 24, 14), box(100, 314, 24, 14), box(300, 300, 24, 14)])
}

test "a touch between two arrows gets the recent one, with no magnifier" {
  touch = Touch(112, 314, 15)
  expect contenders(arrows().resolve(touch)) == [down, up]
  expect arrows().resolve(touch, recent: up) == hit_on(up, 112, 313)
  expect arrows().resolve(touch, recent: down) == hit_on(down, 112, 314)
}

test "a recent target that isn't a contender, or isn't in the list, changes nothing" {
  recent = each(button, 3, 9, -1, Int.min_value(), Int.max_value())
  touch = Touch(112, 314, 15)
  expect arrows().resolve(touch, recent: recent) == arrows().resolve(touch)
}

test "a recent target doesn't change a hit or a miss" {
  expect arrows().resolve(Touch(112, 315, 15), recent: up) == hit_on(down, 112, 315)
  expect arrows().resolve(Touch(112, 500, 15), recent: up) == :miss
}

test "the point is the recent target's closest to the aim" {
  expect arrows().resolve(Touch(130, 314, 15), recent: up) == hit_on(up, 123, 313)
  expect arrows().resolve(Touch(112, 320, 15), Offset { y: 6 }, up) == hit_on(up, 112, 313)
}

test "a recent wrapped link's point is on the line that scored best" {
  wrapped = Target { boxes: [Rect(300, 100, 70, 18), Rect(20, 120, 60, 18)] }
  screen = Screen(phone, [wrapped, box(20, 138, 60, 18)])
  expect screen.resolve(Touch(50, 138, 15), recent: 0) == hit_on(0, 50, 137)
}

test "a recent target's point is in its best box, even if it's listed for an aim on another" {
  card = Target { boxes: [Rect(100, 100, 200, 200), Rect(85, 195, 10, 10)] }
  screen = Screen(phone, [card, box(101, 101, 250, 250, :destructive)])
  expect contenders(screen.resolve(Touch(100, 200, 20))) == [1, 0]
  expect screen.resolve(Touch(100, 200, 20), recent: 0) == hit_on(0, 94, 200)
}

test "a recent guest wins, and so does a recent host that gave way" {
  (recent, x) = each((1, 115), (2, 109), (0, 120))
  screen = Screen(phone, [
    box(10, 400, 380, 200),
    box(30, 420, 86, 26, host: 0),
    box(98, 427, 12, 12, host: 1),
  ])

  expect screen.resolve(Touch(120, 433, 15), recent: recent) == hit_on(recent, x, 433)
}

test "a recent row takes a thumb that's centered on an icon which names no host" {
  (row, icon) = (0, 1)
  screen = Screen(phone, [box(0, 100, 400, 52), box(324, 120, 12, 12)])
  thumb = Touch(331, 126, 30)
  expect contenders(screen.resolve(thumb)) == [icon, row]
  expect screen.resolve(thumb, recent: row) == hit_on(row, 336, 126)
  expect screen.resolve(thumb, recent: icon) == hit_on(icon, 331, 126)
}

test "a palm that's too wide to magnify still misses" {
  screen = Screen(phone, [box(40, 400, 20, 20), box(340, 400, 20, 20)])
  expect screen.resolve(Touch(200, 410, 200), recent: each(none, 0, 1)) == :miss
}

// Says whether the target is a contender, and the magnifier stays as it is when that's recent.
fn still_asks(targets: [Target], touch: Touch, recent: Size, offset: Offset = Offset {}) -> Bool {
  screen = Screen(phone, targets)
  usual = screen.resolve(touch, offset)
  contenders(usual).has(recent) and screen.resolve(touch, offset, recent) == usual
}

test "a tap below an icon asks as usual if the bin beside it is recent" {
  (icon, bin) = (0, 1)
  screen = Screen(phone, [box(300, 100, 16, 16), box(324, 100, 16, 16, :destructive)])
  touch = Touch(310, 125, 20)
  expect contenders(screen.resolve(touch)) == [icon, bin]
  expect screen.resolve(touch, recent: bin) == screen.resolve(touch)
  expect screen.resolve(touch, recent: icon) == hit_on(icon, 310, 115)
  expect screen.resolve(Touch(332, 108, 20), recent: each(icon, bin)) == hit_on(bin, 332, 108)
}

test "a tap on the edge of a recent destructive target asks as usual" {
  screen = Screen(phone, [box(100, 300, 24, 14), box(100, 314, 24, 14, :destructive)])
  touch = Touch(112, 314, 15)
  expect contenders(screen.resolve(touch)) == [down, up]
  expect screen.resolve(touch, recent: down) == screen.resolve(touch)
}

test "a recent destructive target doesn't win by a graze, its margin or the offset" {
  bin = box(300, 100, 16, 16, :destructive)
  expect still_asks([bin], Touch(308, 122, 7), 0)
  expect still_asks([box(0, 0, 400, 800, :inert), bin], Touch(308, 122, 7), 1)
  expect still_asks([bin], Touch(308, 122, 6), 0)
  expect still_asks([bin], Touch(308, 122, 6), 0, Offset { y: 14 })
}

test "a recent destructive target doesn't win a close call, whichever target the aim is on" {
  targets = [
    box(100, 300, 24, 14, :destructive),
    box(100, 314, 24, 14, each(:ordinary, :destructive)),
  ]
  (y, slip) = each((313, 0), (319, 6), (314, 0), (308, -6))
  expect still_asks(targets, Touch(112, y, 15), up, Offset { y: slip })
}

test "a near miss of a recent bin on a row still asks" {
  targets = [box(0, 100, 400, 52), box(354, 118, 16, 16, :destructive, host: 0)]
  expect still_asks(targets, Touch(372, 126, 15), 1)
}

test "a recent destructive row that gave way still asks, whoever would win with no hosts named" {
  row = box(0, 100, 400, 52, :destructive)
  small = [row, box(322, 118, 16, 16, host: 0), box(354, 118, 16, 16, host: 0)]
  expect still_asks(small, Touch(345, 126, 15), 0)

  large = [row, box(322, 102, 24, 48, host: 0), box(348, 102, 24, 48, host: 0)]
  expect contenders(Screen(phone, without_hosts(large)).resolve(Touch(346, 126, 15))) == [1, 2]
  expect still_asks(large, Touch(346, 126, 15), 0)
}

// A chip on a destructive card shows only a rim around its icon. With no hosts named, a touch on
// the rim asks about the card and the chip. With them, the card stands aside and the icon wins.
fn rim_on_card(icon_host: Int?) -> List<Target> {
  [
    box(100, 100, 200, 200, :destructive),
    box(190, 190, 22, 22, host: 0),
    box(192, 192, 20, 20, host: icon_host),
  ]
}

test "a recent host doesn't take a hit from its guest, even at its own middle" {
  (targets, touch) = (rim_on_card(1), Touch(191, 191, 20))
  expect Screen(phone, without_hosts(targets)).resolve(touch, recent: 1) == hit_on(1, 191, 191)
  expect Screen(phone, targets).resolve(touch, recent: each(none, 1)) == hit_on(2, 192, 192)
}

test "a recent chip doesn't take an icon's hit away from its middle, or if it isn't its host" {
  (icon_host, min_size) = each((some(1), 39), (none, 44))
  (targets, touch) = (rim_on_card(icon_host), Touch(191, 191, 20))
  expect Screen(phone, without_hosts(targets), min_size).resolve(touch, recent: 1)
    == hit_on(1, 191, 191)
  expect Screen(phone, targets, min_size).resolve(touch, recent: 1) == hit_on(2, 192, 192)
}
