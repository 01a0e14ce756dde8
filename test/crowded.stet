// Times crowded screens, far beyond what an app is likely to have, and checks an answer on each.
import touchtargets { Rect, Screen, Target, Touch }
import /tests/helpers { box }

const display = Rect(0, 0, 4000, 2000)
const touches = 100

data WrongAnswer { scene: Text }

// Icons in rows of 200, of which 100 rows fit on the display.
fn icons(count: Size) -> List<Target> {
  List.filled_by(count, i => box(20 * (i % 200), 20 * (i / 200), 14, 14))
}

// The background is left with a number of pieces that grows as the square of the strips.
fn lattice(strips: Size) -> List<Target> {
  across = List.filled_by(strips, i => box(0, 4 * i + 30, 4000, 2))
  down = List.filled_by(strips, i => box(4 * i + 30, 0, 2, 2000))
  [box(0, 0, 4000, 2000)] + across + down
}

// Has each target but the first name the first as its host, or else the one before it.
fn hosted(take targets: List<Target>, is_chain: Bool) -> List<Target> {
  for i in 1..targets.size {
    targets[i].host = if is_chain { i - 1 } else { 0 }
  }

  targets
}

// Each scene ends with a button in front of the rest, which a touch at its middle has to choose.
fn time(scene: Str, take targets: List<Target>) {
  button = targets.size
  targets.push(box(0, 0, 14, 14))
  start = Clock.monotonic()
  screen = Screen(display, targets)
  built = Clock.monotonic()
  for i in 0..touches {
    touch = Touch(100 + i, 100 + i, 20)
    if screen.resolve(touch) is :magnify(magnifier) { _ = screen.retry(magnifier, touch) }
  }

  touched = Clock.monotonic()
  _ = screen.resolve(Touch(2000, 1000, 1_000_000_000))
  Console.print(
    "{scene}: layout {built - start}, touch {(touched - built) / touches}, palm {Clock.monotonic() - touched}"
  )
  time_recent(scene, screen)
  if not (screen.resolve(Touch(7, 7, 5)) is :hit(hit) and hit.target == button) {
    fail WrongAnswer { scene }
  }
}

// A touch that opens a magnifier has to choose its last contender instead, if that's recent.
fn time_recent(scene: Str, screen: Screen) {
  var slowest = 0s
  for i in 0..touches {
    touch = Touch(100 + i, 100 + i, 20)
    :magnify(magnifier) = screen.resolve(touch) else continue
    recent = magnifier.contenders[magnifier.contenders.size - 1]
    start = Clock.monotonic()
    outcome = screen.resolve(touch, recent: recent)
    slowest = max(slowest, Clock.monotonic() - start)
    if not (outcome is :hit(hit) and hit.target == recent) { fail WrongAnswer { scene } }
  }

  if slowest > 0s { Console.print("  with a recent target, at most {slowest}") }
}

fn main() {
  background = [box(0, 0, 4000, 2000)]
  time("1,000 icons on a background", background + icons(1000))
  time("10,000 icons on a background", background + icons(10_000))
  time("a list of 1,000,000 rows", List.filled_by(1_000_000, i => box(0, 18 * i, 4000, 18)))
  cards = List.filled_by(10_000, i => box(i / 10, i / 20, 900, 900))
  time("10,000 stacked cards", cards)
  time("400 by 400 crossing strips", lattice(400))
  time("1,000 guests of a background", hosted(background + icons(1000), is_chain: false))
  time("10,000 guests of a background", hosted(background + icons(10_000), is_chain: false))
  time("10,000 icons, each a guest of the last", hosted(background + icons(10_000), is_chain: true))
  time("10,000 cards, each a guest of the last", hosted(cards, is_chain: true))
}
