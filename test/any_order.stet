// Checks that a picture takes about the same time to lay out and to touch, however it's listed.
import touchtargets { Rect, Screen, Target, Touch }

const display = Rect(0, 0, 4000, 2000)

// Each time is the best of up to this many, since the machine may be busy with something else.
const rounds = 10

data TooSlow { job: Text }

fn box(left: Int, top: Int, width: Int, height: Int, layer: Int) -> Target {
  Target { boxes: [Rect(left, top, width, height)], layer }
}

// Fails if one order takes more than twice as long as another. `job` is given an order's position.
fn compare(name: Str, orders: Size, job: fn(Int)) {
  var times = List.filled(orders, 1h)
  for _ in 0..rounds {
    for order, edit time in times {
      start = Clock.monotonic()
      job(order)
      time = min(time, Clock.monotonic() - start)
    }

    if times.all(slow => times.all(fast => slow <= fast * 2)) {
      Console.print("{name}: {times}")
      return
    }
  }

  fail TooSlow { job: "{name}: {times}" }
}

fn check(picture: Str, back_first: List<Target>) {
  orders = [back_first, back_first.reversed()]
  var screens = orders.map(_ => Screen(display, []))
  compare("{picture}, layout", orders.size, order => {
    screens[order] = Screen(display, orders[order])
  })

  compare("{picture}, 100 touches", orders.size, order => {
    for _ in 0..100 { _ = screens[order].resolve(Touch(500, 500, 20)) }
  })
}

fn main() {
  check("1,000 cascaded cards", List.filled_by(1000, i => box(i, i, 900, 900, i)))
  check("10,000 stacked cards", List.filled_by(10_000, i => box(i / 10, i / 20, 900, 900, i)))
}
