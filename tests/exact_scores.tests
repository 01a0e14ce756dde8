// Compares grazes, ties and rivals with a model that adds up the pressure cell by cell, in whole
// numbers. The screens are small, so many touches are exactly on one of those lines.
import random
import /src/choice { front_runners }
import /src/enlarge { is_in_margin }
import /src/geometry { Length, Rect, bounding_box }
import /src/layout { Layout, Patch }
import /src/scenes { points_of }
import /src/scoring { candidates }
import /src/target { Target }
import /src/touch { Touch }

const bounds = Rect(0, 0, 13, 13)

type Line = quarter | tie | rival

// A box's coverage is `pressure / most`.
data Score { target: Size, pressure: Int, most: Int, squared_distance: Int, is_pressed: Bool }

// The pressure along one axis, on this many half cells from the finger's middle outward.
fn pressure_within(halves: Int, radius: Int) -> Int {
  List.filled_by(halves, at => max(2 * (2 * radius + 1 - at) - 1, 0)).sum()
}

fn pressure_at(cell: Int, radius: Int) -> Int {
  if cell == 0 { return 2 * pressure_within(1, radius) }
  pressure_within(2 * cell.abs() + 1, radius) - pressure_within(2 * cell.abs() - 1, radius)
}

fn score_of(
  patch: Patch,
  layout: Layout,
  touch: Touch,
  min_size: Length,
  edit seen: Map<Line, Int>,
) -> Score? {
  (aim, radius) = (touch.center, touch.radius)
  cells = patch.parts.flat_map(part => points_of(part))
  squared_distance = try cells.map(cell => cell.squared_distance(aim)).min()
  is_touched = squared_distance <= radius * radius
  is_enlarged = is_in_margin(aim, layout.target_at(aim), layout, patch, min_size)
  if layout.targets[patch.owner].kind is :inert or not (is_touched or is_enlarged) { return none }

  extent = bounding_box(patch.parts)
  most = 4 * pressure_within(extent.width(), radius) * pressure_within(extent.height(), radius)
  pressure =
    cells.sum(cell => pressure_at(cell.x - aim.x, radius) * pressure_at(cell.y - aim.y, radius))
  if 4 * pressure == most { seen.increment(:quarter) }
  is_graze = 4 * pressure < most
  is_on_panel = layout.target_at(aim) is some(other) and layout.targets[other].kind is :inert
  if is_graze and is_on_panel { return none }
  Score {
    target: patch.owner,
    pressure: if is_enlarged and is_graze { most / 4 } else { pressure },
    most,
    squared_distance,
    is_pressed: is_touched and not is_graze,
  }
}

// Returns the sign of one score less some tenths of another. The sum is exact wherever the two
// could be equal, which takes distances that are the same, or are both whole.
fn compare(a: Score, tenths: Int, b: Score, radius: Int) -> F64 {
  (left, right) = (10 * a.pressure * b.most, tenths * b.pressure * a.most)
  if a.squared_distance == b.squared_distance { return F64(left - right) }
  F64(left) * remoteness(b, radius) - F64(right) * remoteness(a, radius)
}

fn remoteness(score: Score, radius: Int) -> F64 {
  F64(2 * radius + 1) + 2.0 * F64(score.squared_distance).sqrt()
}

// Half are strips from top to bottom, whose scores are simpler fractions, and so meet more often.
fn random_box(edit rng: random.Rng, size: Int) -> Rect {
  (left, width) = (rng.between(-1, 11), rng.between(1, size))
  if rng.below(2) == 0 { return Rect(left, 0, width, 13) }
  Rect(left, rng.between(-1, 11), width, rng.between(1, size))
}

// Two or three targets, with an inert one in front that cuts them into pieces.
fn random_layout(edit rng: random.Rng) -> Layout {
  targets = List.filled_by(rng.between(2, 3), _ => Target { boxes: [random_box(edit rng, 9)] })
  holes = List.filled_by(rng.below(4), _ => random_box(edit rng, 3))
  Layout(bounds, targets + [Target { boxes: holes, kind: :inert }])
}

fn check(layout: Layout, touch: Touch, min_size: Length, edit seen: Map<Line, Int>) {
  var scores =
    layout.patches.filter_map(patch => score_of(patch, layout, touch, min_size, edit seen))
  all = candidates(layout, touch, touch.center, layout.target_at(touch.center), min_size)
  expect all.map(each => (each.target, each.is_pressed))
    == scores.map(score => (score.target, score.is_pressed))

  scores.sort_with((a, b) => compare(a, 10, b, touch.radius) > 0.0)
  best = scores.first() else return
  runners = scores.filter(score => compare(score, 7, best, touch.radius) >= 0.0)
  expect front_runners(all).map(runner => runner.target) == runners.map(runner => runner.target)
  for score in runners[1..] {
    if compare(score, 10, best, touch.radius) == 0.0 { seen.increment(:tie) }
    if compare(score, 7, best, touch.radius) == 0.0 { seen.increment(:rival) }
  }
}

test "grazes, ties and rivals agree with exact arithmetic" {
  var rng = random.new(1), seen = Map<Line, Int>()
  for _ in 0..3000 {
    (layout, min_size) = (random_layout(edit rng), rng.below(12))
    for aim in points_of(bounds) {
      check(layout, Touch { center: aim, radius: rng.below(8) }, min_size, edit seen)
    }
  }

  for line in Line.all { expect seen[line] > 20 }
}

// Unlike shapes seldom meet on a line by chance, so this looks for the pairs that do.
test "each pair of strips that ties, or has scores of 7 to 10, agrees with exact arithmetic" {
  row = Rect(-50, 0, 100, 1)
  var seen = Map<Line, Int>(), ignored = Map<Line, Int>()
  for radius in 0..=15 {
    touch = Touch(0, 0, radius)
    var strips = List<(Rect, Score)>()
    for left in -radius..=radius {
      for width in 1..=2 * radius + 1 {
        strip = Rect(left, 0, width, 1)
        alone = Layout(row, [Target { boxes: [strip] }])
        score = score_of(alone.patches[0], alone, touch, 0, edit ignored) else panic("it's touched")
        strips.push((strip, score))
      }
    }

    for (first, a) in strips {
      for (second, b) in strips {
        if first.overlaps(second) { continue }
        if compare(a, 10, b, radius) != 0.0 and compare(a, 7, b, radius) != 0.0 { continue }
        layout = Layout(row, [Target { boxes: [first] }, Target { boxes: [second] }])
        check(layout, touch, 0, edit seen)
      }
    }
  }

  expect seen[:tie] > 1000 and seen[:rival] > 20
}
