// Picks a region around the contenders, and a place on the screen to show it magnified.

import ./geometry { Coordinate, Length, Point, Rect, bounding_box, is_inside, is_within }
import ./scoring { Candidate, Positive }

// Beyond 8 times, the region shows too little for a person to tell what's in it.
pub type Zoom = Int where 2 <= it <= 8

// The caller draws `region` of its screen, `zoom` times as large, to fill `view`. `contenders` has
// the targets that were in doubt, best first.
pub type Magnifier {
  pub readonly region: Rect,
  pub readonly view: Rect,
  pub readonly zoom: Zoom,
  pub readonly contenders: List<Size>,
}
  claim not @contenders.is_empty()
  claim @region.left < @region.right and @region.top < @region.bottom
  claim @view.right - @view.left == (@region.right - @region.left) * @zoom
  claim @view.bottom - @view.top == (@region.bottom - @region.top) * @zoom

// Returns the point of the screen that's shown at a spot, or none if the spot is outside the view.
pub fn Magnifier.to_screen(self, spot: Point) -> Point? {
  claim (result is not none) == is_inside(spot, @view)
  claim if result is some(point) {
    is_inside(point, @region)
      and 0 <= (spot.x - @view.left) - (point.x - @region.left) * @zoom < @zoom
      and 0 <= (spot.y - @view.top) - (point.y - @region.top) * @zoom < @zoom
  }

  if not @view.has(spot) { return none }
  Point {
    x: @region.left + (spot.x - @view.left) / @zoom,
    y: @region.top + (spot.y - @view.top) / @zoom,
  }
}

// Returns where a rectangle of the screen appears in the view. It's empty if none of it does.
pub fn Magnifier.to_view(self, rect: Rect) -> Rect {
  claim every spot: Point {
    is_inside(spot, result) == (@to_screen(spot) is some(point) and is_inside(point, rect))
  }

  Rect {
    left: @view_x(rect.left),
    top: @view_y(rect.top),
    right: @view_x(rect.right),
    bottom: @view_y(rect.bottom),
  }
}

fn Magnifier.view_x(self, x: Coordinate) -> Coordinate {
  @view.left + (x.clamp(@region.left, @region.right) - @region.left) * @zoom
}

fn Magnifier.view_y(self, y: Coordinate) -> Coordinate {
  @view.top + (y.clamp(@region.top, @region.bottom) - @region.top) * @zoom
}

// A stretch of one axis, which has `from` but not `to`.
data Span { from: Coordinate, to: Coordinate }

// Whether `magnify` would return a magnifier for these contenders.
pub fn can_magnify(contenders: [Candidate], bounds: Rect) -> Bool {
  proved require every contender in contenders { is_inside(contender.point, bounds) }

  not contenders.is_empty() and fits_doubled(area_of(contenders, bounds), bounds)
}

// Returns none if the contenders are spread over more than half of the screen's width or height,
// since they can't then be shown at even twice the size.
pub fn magnify(
  contenders: [Candidate],
  bounds: Rect,
  radius: Length,
  min_size: Length,
) -> Magnifier? {
  proved require every contender in contenders { is_inside(contender.point, bounds) }
  claim if result is some(magnifier) {
    is_within(magnifier.region, bounds) and is_within(magnifier.view, bounds)
  }

  claim if result is some(magnifier) {
    every target in magnifier.contenders {
      any contender in contenders {
        contender.target == target and is_inside(contender.point, magnifier.region)
      }
    }
  }

  claim if result is some(magnifier) {
    every contender in contenders {
      magnifier.contenders.has(contender.target) and is_inside(contender.point, magnifier.region)
    }
  }

  claim if result is some(magnifier) { magnifier.contenders[0] == contenders[0].target }

  // It only gives up if it has to.
  claim (result is not none) == can_magnify(contenders, bounds)
  claim every area: Rect {
    if not contenders.is_empty()
        and (every contender in contenders { is_inside(contender.point, area) })
        and area.right - area.left <= (bounds.right - bounds.left) / 2
        and area.bottom - area.top <= (bounds.bottom - bounds.top) / 2 {
      result is not none
    }
  }

  claim if contenders.size == 1 and bounds.width() >= 2 and bounds.height() >= 2 {
    result is not none
  }

  thinnest = try contenders.map(contender => contender.thickness).min()
  needed = area_of(contenders, bounds)
  if not fits_doubled(needed, bounds) { return none }
  zoom = zoom_for(thinnest, needed, bounds, radius, min_size)
  context = max(radius, min_size)
  (region_x, view_x) = place(across(needed), across(bounds), context, zoom)
  (region_y, view_y) = place(down(needed), down(bounds), context, zoom)
  Magnifier {
    region: rect_of(region_x, region_y),
    view: rect_of(view_x, view_y),
    zoom,
    contenders: targets_of(contenders),
  }
}

// Returns the smallest rectangle that has each contender's point.
fn area_of(contenders: [Candidate], bounds: Rect) -> Rect {
  proved require every contender in contenders { is_inside(contender.point, bounds) }

  bounding_box(contenders.map(contender => cell_at(contender.point, bounds)))
}

fn fits_doubled(area: Rect, bounds: Rect) -> Bool {
  area.width() <= bounds.width() / 2 and area.height() <= bounds.height() / 2
}

// Enough to make the thinnest contender fit the finger, if a finger's room around them still shows.
fn zoom_for(
  thinnest: Positive,
  needed: Rect,
  bounds: Rect,
  radius: Length,
  min_size: Length,
) -> Zoom {
  proved require not needed.is_empty()
  claim result == 2
    or (needed.width() <= bounds.width() / result and needed.height() <= bounds.height() / result)

  wanted = max(min_size, 2 * radius + 1).ceil_div(thinnest)
  room_across = bounds.width() / (needed.width() + 2 * radius)
  room_down = bounds.height() / (needed.height() + 2 * radius)
  min(wanted, min(room_across, room_down)).clamp(2, 8)
}

// Returns the region and the view along one axis. Each is centered on what's needed, unless that
// would put it off the screen.
fn place(needed: Span, screen: Span, context: Length, zoom: Zoom) -> (Span, Span) {
  proved require screen.from <= needed.from < needed.to <= screen.to
  proved require needed.size() <= screen.size() / zoom
  claim screen.from <= result.0.from <= needed.from and needed.to <= result.0.to <= screen.to
  claim screen.from <= result.1.from and result.1.to <= screen.to
  claim result.1.size() == result.0.size() * zoom

  size = min(needed.size() + 2 * context, screen.size() / zoom)
  (widened(needed, size, screen), widened(needed, size * zoom, screen))
}

fn widened(span: Span, size: Int, limit: Span) -> Span {
  proved require 0 <= span.size() <= size <= limit.size()

  from = (span.from - (size - span.size()) / 2).clamp(limit.from, limit.to - size)
  Span { from, to: from + size }
}

fn targets_of(contenders: [Candidate]) -> List<Size> {
  claim every target in result { contenders.any(contender => contender.target == target) }
  claim every contender in contenders { result.has(contender.target) }
  claim if not contenders.is_empty() { result[0] == contenders[0].target }

  var targets = Set<Size>()
  for contender in contenders { targets.add(contender.target) }
  targets.keys()
}

fn cell_at(point: Point, bounds: Rect) -> Rect {
  proved require is_inside(point, bounds)

  Rect(point.x, point.y, 1, 1)
}

fn Span.size(self) -> Int { @to - @from }

fn across(rect: Rect) -> Span { Span { from: rect.left, to: rect.right } }

fn down(rect: Rect) -> Span { Span { from: rect.top, to: rect.bottom } }

fn rect_of(x: Span, y: Span) -> Rect {
  Rect { left: x.from, top: y.from, right: x.to, bottom: y.to }
}
