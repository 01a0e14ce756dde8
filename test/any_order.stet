// Checks that a picture takes about the same time to lay out and to touch, however it's listed.
import random
import touchtargets { Rect, Screen, Target, Touch }
import /tests/helpers { box }

const display = Rect(0, 0, 4000, 2000)

// Each time is the best of up to this many, since the machine may be busy with something else.
const rounds = 10

// These land at the back, the middle and the front of the cards, and the last is a palm.
const touches = [
  Touch(20, 20, 20),
  Touch(500, 500, 20),
  Touch(997, 497, 20),
  Touch(980, 980, 20),
  Touch(500, 500, 300),
]

data TooSlow { job: Text }

// Fails if one order takes more than twice as long as another. `job` is given an order's position.
fn compare(name: Str, orders: Size, job: fn(Int)) {
  var times = List.filled(orders, 1h)
  for _ in 0..rounds {
    for order, edit time in times {
      start = Clock.monotonic()
      job(order)
      time = min(time, Clock.monotonic() - start)
    }

    if times.all(slow => times.all(fast => slow <= fast * 2)) {
      Console.print("{name}: {times}")
      return
    }
  }

  fail TooSlow { job: "{name}: {times}" }
}

fn check(picture: Str, back_first: List<Target>) {
  var shuffled = copy back_first, rng = random.new(1)
  rng.shuffle(edit shuffled)
  orders = [back_first, back_first.reversed(), shuffled]
  var screens = orders.map(_ => Screen(display, []))
  compare("{picture}, layout", orders.size, order => {
    screens[order] = Screen(display, orders[order])
  })

  for touch in touches {
    compare("{picture}, 20 of {touch}", orders.size, order => {
      for _ in 0..20 { _ = screens[order].resolve(touch) }
    })
  }
}

fn main() {
  check("1,000 cascaded cards", List.filled_by(1000, i => box(i, i, 900, 900, layer: i)))
  check(
    "10,000 stacked cards",
    List.filled_by(10_000, i => box(i / 10, i / 20, 900, 900, layer: i)),
  )

  backgrounds = List.filled_by(30, i => box(0, 0, 4000, 2000, layer: i))
  icons = List.filled_by(10_000, i => box(20 * (i % 200), 20 * (i / 200), 14, 14, layer: 30))
  check("10,000 icons on 30 backgrounds", backgrounds + icons)

  across = List.filled_by(200, i => box(0, 6 * i, 4000, 2, layer: 30))
  down = List.filled_by(200, i => box(6 * i, 0, 2, 2000, layer: 31))
  check("200 by 200 crossing strips", backgrounds + across + down)
}
