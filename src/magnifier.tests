import /tests/helpers { phone }

fn contender(target: Size, x: Int, y: Int, thickness: Positive = 18) -> Candidate {
  Candidate { target, point: Point(x, y), thickness, score: 1, is_pressed: true }
}

test "a magnifier is centered on its contenders, and makes them large enough for a finger" {
  expect magnify([contender(1, 200, 400), contender(0, 200, 399)], phone, 20, 44) == Magnifier {
    region: Rect(156, 355, 89, 90),
    view: Rect(67, 265, 267, 270),
    zoom: 3,
    contenders: [1, 0],
  }
}

test "in a corner, a magnifier slides onto the screen" {
  magnifier = magnify([contender(0, 399, 0)], phone, 20, 44) else panic("there's room")
  expect magnifier.region == Rect(311, 0, 89, 89) and magnifier.view == Rect(133, 0, 267, 267)
}

test "the zoom is from 2 to 8, and leaves a finger's room around the contenders" {
  expect magnify([contender(0, 200, 400, 300)], phone, 20, 44)?.zoom == 2
  expect magnify([contender(0, 200, 400, 1)], phone, 20, 44)?.zoom == 8
  expect magnify([contender(0, 200, 400, 1)], phone, 45, 44)?.zoom == 4
  expect magnify([contender(0, 400, 200, 1)], Rect(0, 0, 800, 400), 45, 44)?.zoom == 4
}

test "a target with two boxes in doubt is listed once" {
  all = [contender(4, 50, 50), contender(2, 51, 50), contender(4, 50, 51)]
  expect magnify(all, phone, 20, 44)?.contenders == [4, 2]
}

type X = Int where 0 <= it < 400
type Y = Int where 0 <= it < 800

test "there's a magnifier just when the contenders fit in half the screen" (
  x: [X; 2],
  y: [Y; 2],
  thickness: Positive,
  radius: Length,
  min_size: Length,
) {
  all = [contender(0, x[0], y[0], thickness), contender(1, x[1], y[1])]
  result = magnify(all, phone, radius, min_size)
  expect (result is not none) == ((x[0] - x[1]).abs() < 200 and (y[0] - y[1]).abs() < 400)
  magnifier = result else return
  expect all.all(one => magnifier.region.has(one.point))
  expect magnifier.view.intersection(phone) == magnifier.view
}

test "points and rectangles go between the screen and the view" {
  magnifier = magnify([contender(0, 399, 0)], phone, 20, 44) else panic("there's room")
  expect magnifier.to_screen(Point(135, 3)) == Point(311, 1)
  expect magnifier.to_screen(Point(132, 3)) is none
  expect magnifier.to_view(Rect(300, 1, 12, 2)) == Rect(133, 3, 3, 6)
  expect magnifier.to_view(Rect(300, 1, 11, 2)).is_empty()
}
