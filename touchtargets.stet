// Decides which small control a finger meant from its contact area, with a magnified second try
// when close targets can't be told apart.
//
// Make a Screen from your targets whenever the layout changes, and pass each touch to `resolve`.

pub module

must not panic

part src/proofs/resolve

import ./src/choice { choose }
import ./src/first_try { choice_ignoring_hosts, first_try }
import ./src/geometry { is_in_any, is_inside, is_within }
import ./src/habit { is_modest, is_toward_slip, learn }
import ./src/hosts {
  gives_way, has_host, hosts_matter, is_favored, is_near_middle, is_touched_guest, sits_on,
}
import ./src/layout { Layout }
import ./src/magnifier { can_magnify, magnify }
import ./src/promises {
  is_aimed_at, is_deliberate, is_reached_and_corrected, is_wholly_on, reaches, reaches_only,
  respects_aim,
}
import ./src/recent { settle }
import ./src/scoring { is_touching }
import ./src/second_try {
  has_a_sure_spot, is_image_touched_if_destructive, is_no_surprise,
  is_reached_and_corrected_in_view, is_wholly_on_image, magnified, second_try,
}
import ./src/target
import ./src/touch { aim_of }

pub type Zoom = magnifier.Zoom

pub type Coordinate = geometry.Coordinate
pub type Length = geometry.Length
pub type Point = geometry.Point
pub type Rect = geometry.Rect
pub type Kind = target.Kind
pub type Target = target.Target
pub type Touch = touch.Touch
pub type Offset = touch.Offset
pub type Habit = habit.Habit
pub type Hit = choice.Hit
pub type Magnifier = magnifier.Magnifier

pub type Outcome = hit(Hit) | miss | magnify(Magnifier)

pub type Screen { layout: Layout, min_size: Length }

// A target is known by its position in `targets`. One that shows less than `min_size` across or
// down is enlarged. The default suits points or CSS pixels, so scale it if your unit is finer.
pub fn Screen.new(bounds: Rect, take targets: List<Target>, min_size: Length = 44) -> Screen {
  claim result.layout.bounds == bounds and result.layout.targets == old targets
  claim result.min_size == min_size

  Screen { layout: Layout(bounds, targets), min_size }
}

// Decides what a touch meant. `offset` is how far from their aim this person tends to land.
// `recent` is the position of the target that the last tap chose, which then wins in place of a
// magnifier that would list it, unless it's destructive. Pass it only for a moment after that tap,
// such as half a second.
pub fn Screen.resolve(
  self,
  touch: Touch,
  offset: Offset = Offset {},
  recent: Int? = none,
) -> Outcome {
  // These are rules 1 to 3 in NOTES.md, in order. src/proofs/resolve.stet has the other claims.
  claim if result is :hit(hit) { @layout.is_choosable_at(hit.target, hit.point) }
  claim every index in 0..@layout.targets.size {
    if is_wholly_on(touch, @layout, index) { result is :hit(hit) and hit.target == index }
  }

  claim if result is :hit(hit) { is_deliberate(hit.target, touch, offset, @layout) }

  match first_try(@layout, touch, offset, @min_size) {
    :sure(hit) => :hit(hit)
    :nothing => :miss
    :unsure(contenders) => {
      if settle(recent, contenders, @layout, touch, offset, @min_size) is some(hit) {
        return :hit(hit)
      }

      // Only something like a palm has contenders that are too far apart to magnify.
      :magnify(magnify(contenders, @layout.bounds, touch.radius, @min_size) else return :miss)
    }
  }
}

// Decides a touch that's made while a magnifier is showing, and returns none for a miss. The touch
// is passed as it came, and the hit's point is back in the unmagnified screen. If the layout has
// changed under the magnifier, call this on the new Screen, so long as each target has kept its
// position in the list, since that's how the magnifier knows which ones it asked about.
pub fn Screen.retry(self, magnifier: Magnifier, touch: Touch, offset: Offset = Offset {}) -> Hit? {
  spec image = magnified(@layout, magnifier)
  claim if not is_inside(touch.center, magnifier.view) { result is none }
  claim if result is some(hit) { is_inside(hit.point, magnifier.region) }

  // These are rules 1 and 2 in NOTES.md.
  claim if result is some(hit) { @layout.is_choosable_at(hit.target, hit.point) }
  claim every index in 0..@layout.targets.size {
    if is_wholly_on_image(touch, @layout, magnifier, index) {
      result is some(hit) and hit.target == index
    }
  }

  // These are the three parts of rule 4.
  claim if result is some(hit) {
    is_image_touched_if_destructive(hit, @layout, magnifier, touch)
  }

  claim if result is some(hit) { respects_aim(hit.target, touch, offset, image) }
  claim if result is some(hit) { is_no_surprise(hit, @layout, magnifier, touch) }

  // As on a first try, a hit is in reach, and an ordinary target wins if nothing else is.
  claim if result is some(hit) {
    is_reached_and_corrected_in_view(hit, touch, offset, image, magnifier, @min_size)
  }

  claim every index in 0..@layout.targets.size {
    if reaches_only(touch, offset, image, index, @min_size) {
      result is some(hit) and hit.target == index
    }
  }

  second_try(@layout, magnifier, touch, offset, @min_size)
}

// Tells a habit which target a touch turned out to mean. After a magnifier, pass the first touch
// with the target that the second try chose. A habit believes what it's told, so leave out a hit
// that the person undid.
pub fn Screen.learn(self, edit habit: Habit, touch: Touch, target: Size) {
  claim if not is_touching(Touch { ..touch, radius: @min_size }, @layout, target) {
    habit.offset() == (old habit).offset()
  }

  claim every a: Point, b: Point {
    if @layout.exposes(target, a) and @layout.exposes(target, b) {
      (if a.x - b.x >= @min_size { habit.offset().x == (old habit).offset().x })
        and (if a.y - b.y >= @min_size { habit.offset().y == (old habit).offset().y })
    }
  }

  // The person may have aimed at any part that shows. Whichever it was, their offset only moves
  // toward where the touch landed from its middle.
  claim every part in @exposed_parts(target) {
    is_toward_slip(habit.offset(), (old habit).offset(), touch, part)
  }

  claim is_modest(habit.offset().x, (old habit).offset().x, @min_size)
  claim is_modest(habit.offset().y, (old habit).offset().y, @min_size)

  learn(edit habit, touch, @layout.exposed_parts(target), @min_size)
}

// Returns the parts of a target that can be seen, as for a highlight. They overlap only where its
// own boxes do.
pub fn Screen.exposed_parts(self, target: Size) -> List<Rect> {
  claim every point: Point { is_in_any(point, result) == @layout.exposes(target, point) }

  @layout.exposed_parts(target)
}
