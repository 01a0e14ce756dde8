// Decides a touch on a magnifier. What the view shows is laid out as a screen of its own, so the
// finger, the offset and the minimum size all keep their real sizes.

import ./choice { Hit, choose }
import ./geometry { Length, Point, Rect, is_inside }
import ./layout { Layout, window_of }
import ./magnifier { Magnifier }
import ./promises {
  is_reached_and_corrected, is_touched_if_destructive, is_wholly_on, reaches_only, respects_aim,
}
import ./target { Target, is_drawn_at }
import ./touch { Offset, Touch, is_in_contact }

pub fn second_try(
  layout: Layout,
  magnifier: Magnifier,
  touch: Touch,
  offset: Offset,
  min_size: Length,
) -> Hit? {
  claim if not is_inside(touch.center, magnifier.view) { result is none }
  claim if result is some(hit) { layout.is_choosable_at(hit.target, hit.point) }
  claim if result is some(hit) { is_inside(hit.point, magnifier.region) }
  claim if result is some(hit) {
    is_image_touched_if_destructive(hit, layout, magnifier, touch)
  }

  claim if result is some(hit) { is_no_surprise(hit, layout, magnifier, touch) }
  claim every index in 0..layout.targets.size {
    if is_wholly_on_image(touch, layout, magnifier, index) {
      result is some(hit) and hit.target == index
    }
  }

  claim if result is some(hit) {
    respects_aim(hit.target, touch, offset, magnified(layout, magnifier))
  }

  claim if result is some(hit) {
    is_reached_and_corrected_in_view(
      hit,
      touch,
      offset,
      magnified(layout, magnifier),
      magnifier,
      min_size,
    )
  }

  claim every index in 0..layout.targets.size {
    if reaches_only(touch, offset, magnified(layout, magnifier), index, min_size) {
      result is some(hit) and hit.target == index
    }
  }

  image = magnified(layout, magnifier)
  hit = try final_choice(image, touch, offset, min_size)

  // The view's edge can cut a large target to a sliver that's hard to see, and easy to press.
  if layout.targets[hit.target].kind is :destructive
      and not magnifier.contenders.has(hit.target)
      and image.target_at(touch.center) != hit.target {
    return none
  }

  Hit { target: hit.target, point: magnifier.to_screen(hit.point) else never }
}

// There's no third try, so the best candidate wins a close call, unless it's destructive.
fn final_choice(layout: Layout, touch: Touch, offset: Offset, min_size: Length) -> Hit? {
  claim if result is some(hit) { layout.is_choosable_at(hit.target, hit.point) }
  claim if result is some(hit) { is_touched_if_destructive(hit.target, touch, layout) }
  claim if result is some(hit) { respects_aim(hit.target, touch, offset, layout) }
  claim every index in 0..layout.targets.size {
    if is_wholly_on(touch, layout, index) { result is some(hit) and hit.target == index }
  }

  claim if result is some(hit) {
    is_reached_and_corrected(hit, touch, offset, layout, min_size)
  }

  claim every index in 0..layout.targets.size {
    if reaches_only(touch, offset, layout, index, min_size) {
      result is some(hit) and hit.target == index
    }
  }

  match choose(layout, touch, offset, min_size) {
    :sure(hit) => hit
    :nothing => none
    :unsure(contenders) => {
      best = try contenders.first()
      if layout.targets[best.target].kind is :destructive { return none }
      Hit { target: best.target, point: best.point }
    }
  }
}

// Returns what the view shows, as a screen of its own.
pub fn magnified(layout: Layout, magnifier: Magnifier) -> Layout {
  claim result.bounds == magnifier.view and result.targets.size == layout.targets.size
  claim every index, target in layout.targets {
    is_image_of(result.targets[index], target, layout.bounds, magnifier)
  }

  claim every index in 0..layout.targets.size {
    every spot: Point {
      result.exposes(index, spot) == is_shown_at(spot, layout, magnifier, index)
    }
  }

  Layout(magnifier.view, layout.targets.map(target => image_of(target, layout.bounds, magnifier)))
}

fn image_of(target: Target, bounds: Rect, magnifier: Magnifier) -> Target {
  claim is_image_of(result, target, bounds, magnifier)
  claim every spot: Point {
    is_drawn_at(spot, result)
      == (magnifier.to_screen(spot) is some(point)
        and is_inside(point, bounds)
        and is_drawn_at(point, target))
  }

  Target {
    ..target,
    boxes: target.boxes.map(box => magnifier.to_view(box)),
    clip: magnifier.to_view(window_of(target, bounds)),
  }
}

// An image has the target's layer and kind, and each of its boxes and its clip, magnified.
spec fn is_image_of(image: Target, target: Target, bounds: Rect, magnifier: Magnifier) -> Bool {
  image.layer == target.layer
    and image.kind == target.kind
    and image.clip == magnifier.to_view(window_of(target, bounds))
    and image.boxes.size == target.boxes.size
    and every at, box in target.boxes { image.boxes[at] == magnifier.to_view(box) }
}

// Whether this spot of the view shows an exposed point of the target.
pub spec fn is_shown_at(spot: Point, layout: Layout, magnifier: Magnifier, index: Int) -> Bool {
  magnifier.to_screen(spot) is some(point) and layout.exposes(index, point)
}

// Part of rule 4 in NOTES.md: the finger has to touch what the view shows of a destructive target.
pub spec fn is_image_touched_if_destructive(
  hit: Hit,
  layout: Layout,
  magnifier: Magnifier,
  touch: Touch,
) -> Bool {
  hit.target < layout.targets.size
    and if layout.targets[hit.target].kind is :destructive {
      any spot: Point {
        is_shown_at(spot, layout, magnifier, hit.target) and is_in_contact(spot, touch)
      }
    }
}

// Part of rule 4: a destructive target has to be one that the magnifier asked about, or else the
// very one that the finger is centered on.
pub spec fn is_no_surprise(hit: Hit, layout: Layout, magnifier: Magnifier, touch: Touch) -> Bool {
  hit.target < layout.targets.size
    and if layout.targets[hit.target].kind is :destructive {
      magnifier.contenders.has(hit.target)
        or is_shown_at(touch.center, layout, magnifier, hit.target)
    }
}

// Whether the hit is shown at a spot that would be a fair hit on the magnified image.
pub spec fn is_reached_and_corrected_in_view(
  hit: Hit,
  touch: Touch,
  offset: Offset,
  image: Layout,
  magnifier: Magnifier,
  min_size: Int,
) -> Bool {
  any spot: Point {
    magnifier.to_screen(spot) == hit.point
      and is_reached_and_corrected(Hit { ..hit, point: spot }, touch, offset, image, min_size)
  }
}

// Whether the touch is centered in the view, and all of its contact with the view is on the
// magnified image of one target, which isn't inert.
pub spec fn is_wholly_on_image(
  touch: Touch,
  layout: Layout,
  magnifier: Magnifier,
  index: Int,
) -> Bool {
  0 <= index < layout.targets.size
    and layout.targets[index].kind is not :inert
    and is_inside(touch.center, magnifier.view)
    and every spot: Point {
      if is_in_contact(spot, touch) and is_inside(spot, magnifier.view) {
        is_shown_at(spot, layout, magnifier, index)
      }
    }
}

// If the region has an exposed point of a target, a precise touch can be wholly on its image.
pub proof fn has_a_sure_spot(layout: Layout, magnifier: Magnifier, index: Int) {
  require any point: Point {
    is_inside(point, magnifier.region) and layout.exposes(index, point)
  }

  require layout.targets[index].kind is not :inert
  claim any spot: Point {
    is_wholly_on_image(Touch { center: spot, radius: 0 }, layout, magnifier, index)
  }

  prove every point: Point {
    if is_inside(point, magnifier.region) and layout.exposes(index, point) {
      is_wholly_on_image(
        Touch { center: spot_of(point, magnifier), radius: 0 },
        layout,
        magnifier,
        index,
      )
    }
  }
}

// The top left corner of a point's image.
spec fn spot_of(point: Point, magnifier: Magnifier) -> Point {
  claim if is_inside(point, magnifier.region) { magnifier.to_screen(result) == point }

  image = magnifier.to_view(Rect { left: point.x, top: point.y, right: point.x, bottom: point.y })
  Point { x: image.left, y: image.top }
}
