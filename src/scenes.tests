// Small generated screens, and a plain model of what shows on them, for the other tests to share.
import random

import ./geometry { Point, Rect }
import ./target { Kind, Target }

// Some boxes are empty, and some hang off the screen.
pub type Place = Int where -4 <= it <= 27
pub type Span = Int where 0 <= it <= 20
pub type Layer = Int where -1 <= it <= 1
pub data Area { left: Place, top: Place, width: Span, height: Span }
pub data Sketch { box: Area, second_box: Area?, layer: Layer, clip: Area?, kind: Kind }

pub const small_screen = Rect(0, 0, 24, 24)

fn Area.rect(self) -> Rect { Rect(@left, @top, @width, @height) }

pub fn targets_of(sketches: [Sketch]) -> List<Target> {
  sketches.map(sketch => {
    var boxes: List<Rect> = [sketch.box.rect()]
    if sketch.second_box is some(area) { boxes.push(area.rect()) }
    Target { boxes, layer: sketch.layer, clip: sketch.clip?.rect(), kind: sketch.kind }
  })
}

pub fn points_of(rect: Rect) -> List<Point> {
  var points = List<Point>()
  for y in rect.top..rect.bottom {
    for x in rect.left..rect.right { points.push(Point(x, y)) }
  }

  points
}

// Paints the targets from the back to the front, and returns which one ends up at each point.
pub fn painted(bounds: Rect, targets: [Target]) -> Map<Point, Int> {
  var canvas = Map<Point, Int>()
  for index in List.filled_by(targets.size, i => i).sorted_by(i => targets[i].layer) {
    target = targets[index]
    for point in target.boxes.flat_map(box => points_of(box)) {
      if bounds.has(point) and (target.clip else bounds).has(point) { canvas[point] = index }
    }
  }

  canvas
}

// A large target with smaller ones on and around it. Most name an earlier target as their host, and
// some give a name that's ignored.
pub fn nested_targets(edit rng: random.Rng) -> List<Target> {
  kinds = [Kind.ordinary, :ordinary, :ordinary, :ordinary, :destructive, :destructive, :inert]
  count = rng.between(2, 7)
  List.filled_by(count, i => Target {
    boxes: List.filled_by(rng.between(1, 2), _ => random_box(edit rng, 22 / (i + 1))),
    layer: if rng.below(8) == 0 { rng.between(-1, 1) } else { 0 },
    clip: if rng.below(8) == 0 { random_box(edit rng, 16) } else { none },
    kind: kinds[rng.below(kinds.size)],
    host: if i > 0 and rng.below(6) > 0 { rng.below(i) } else { rng.between(-1, count) },
  })
}

fn random_box(edit rng: random.Rng, size: Int) -> Rect {
  (width, height) = (rng.between(size / 2, size), rng.between(size / 2, size))
  Rect(rng.between(-1, 25 - width), rng.between(-1, 25 - height), width, height)
}

pub fn without_hosts(targets: [Target]) -> List<Target> {
  targets.map(target => Target { ..target, host: none })
}
