import random

import ./scenes { Sketch, painted, points_of, small_screen, targets_of }

test "a higher layer covers a lower one, and a later target covers an earlier one" {
  layout = Layout(small_screen, [
    Target { boxes: [Rect(0, 0, 4, 10)], layer: 1 },
    Target { boxes: [Rect(0, 0, 12, 10)] },
    Target { boxes: [Rect(0, 0, 8, 10)] },
  ])

  expect layout.exposed_parts(0) == [Rect(0, 0, 4, 10)]
  expect layout.exposed_parts(1) == [Rect(8, 0, 4, 10)]
  expect layout.exposed_parts(2) == [Rect(4, 0, 4, 10)]
}

test "what's clipped away doesn't show, and doesn't cover anything" {
  layout = Layout(small_screen, [
    Target { boxes: [Rect(-5, 0, 15, 10)] },
    Target { boxes: [Rect(0, 0, 10, 10)], clip: Rect(0, 6, 20, 20) },
  ])

  expect layout.exposed_parts(0) == [Rect(0, 0, 10, 6)]
  expect layout.exposed_parts(1) == [Rect(0, 6, 10, 4)]
}

test "what's exposed is what a painter would leave showing" (sketches: List<Sketch>) {
  targets = targets_of(sketches)
  layout = Layout(small_screen, targets)
  canvas = painted(small_screen, targets)
  for point in points_of(Rect(-2, -2, 28, 28)) {
    expect layout.target_at(point) == canvas.get(point)
  }

  for index in 0..targets.size {
    shown = Set.of(layout.exposed_parts(index).flat_map(part => points_of(part)))
    expect shown == Set.of(canvas.keys().filter(point => canvas[point] == index))
  }
}

// The time that a layout or a touch takes goes by the number of pieces.
test "a picture is cut into the same pieces, however it's listed" (
  sketches: List<Sketch>,
  seed: u32,
) {
  var targets = targets_of(sketches), rng = random.new(seed)
  for at, edit target in targets { target.layer = at }
  back_first = Layout(small_screen, targets)
  rng.shuffle(edit targets)
  shuffled = Layout(small_screen, targets)
  for at, target in targets {
    expect shuffled.exposed_parts(at) == back_first.exposed_parts(target.layer)
  }
}
