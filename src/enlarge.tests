import ./geometry { Rect }
import ./scenes { points_of }
import ./target { Kind, Target }

const screen = Rect(0, 0, 100, 100)
const icon = Target { boxes: [Rect(45, 45, 10, 10)] }

// Returns the bounding box of the first target's margin, and how many points are in the margin.
fn margin(targets: List<Target>, min_size: Length = 30) -> (Rect, Int) {
  layout = Layout(screen, targets)
  points = points_of(Rect(-20, -20, 140, 140))
    .filter(p => is_in_margin(p, layout.target_at(p), layout, layout.patches[0], min_size))
  (bounding_box(points.map(p => Rect(p.x, p.y, 1, 1))), points.size)
}

test "a small target grows evenly to at least the minimum size" {
  expect margin([icon]) == (Rect(35, 35, 30, 30), 800)
  expect margin([icon], 31).0 == Rect(34, 34, 32, 32)
  expect margin([icon], each(0, 10)).1 == 0
}

test "only a target's short side grows" {
  expect margin([Target { boxes: [Rect(10, 45, 80, 10)] }]) == (Rect(10, 35, 80, 30), 1600)
}

test "a margin stops at the clip and at the edge of the screen" {
  expect margin([Target { ..icon, clip: Rect(0, 42, 100, 100) }]).0 == Rect(35, 42, 30, 23)
  expect margin([Target { boxes: [Rect(0, 0, 10, 10)] }]).0 == Rect(0, 0, 20, 20)
}

test "a margin takes nothing from another target, in front or behind" {
  kind = each(Kind.ordinary, Kind.destructive)
  neighbor = Target { boxes: [Rect(60, 0, 40, 100)], layer: each(-1, 1), kind }
  expect margin([icon, neighbor]) == (Rect(35, 35, 25, 30), 650)
}

test "a margin spreads over a panel behind the target, but not over one in front" {
  panel = Target { boxes: [Rect(60, 0, 40, 100)], kind: :inert }
  expect margin([icon, Target { ..panel, layer: -1 }]) == (Rect(35, 35, 30, 30), 800)
  expect margin([icon, panel]) == (Rect(35, 35, 25, 30), 650)
}

test "a large target that barely shows is enlarged, and a hidden one isn't" {
  large = Target { boxes: [Rect(10, -50, 80, 54)] }
  expect margin([large]).0 == Rect(10, 4, 80, 13)
  expect margin([large, Target { boxes: [Rect(10, 0, 80, 4)], kind: :inert }]).1 == 0
}
