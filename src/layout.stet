// Works out which parts of each target are exposed.

import ./geometry { Point, Rect, has_none_empty, is_in_any, is_inside, subtract }
import ./target { Target, is_drawn_at, is_exposed, is_over }

// One box of the target whose index is `owner`, cut down to its clip and the screen.
data Frame { owner: Size, rect: Rect }

// What's exposed of one box of the target whose index is `owner`. The parts don't overlap.
pub data Patch { owner: Size, parts: List<Rect> }

pub type Layout {
  pub readonly bounds: Rect,
  pub readonly targets: List<Target>,
  pub readonly patches: List<Patch>,
  pub readonly names_hosts: Bool,  // If this is false, a touch needn't look for guests.
}
  claim every patch in @patches { patch.owner < @targets.size and has_none_empty(patch.parts) }
  claim @names_hosts == any patch in @patches { @targets[patch.owner].host is not none }

  // The patches hold all that's exposed, and nothing else.
  claim every patch in @patches {
    every point: Point {
      if is_in_any(point, patch.parts) { is_exposed(point, @bounds, @targets, patch.owner) }
    }
  }

  claim every index in 0..@targets.size {
    every point: Point {
      if is_exposed(point, @bounds, @targets, index) { is_in_patch(point, @patches, index) }
    }
  }

  // Each patch is what's exposed of one box, and each box that shows has a patch.
  claim every patch in @patches {
    any box in @targets[patch.owner].boxes { is_patch_of(patch, box, @bounds, @targets) }
  }

  claim every index, target in @targets {
    every box in target.boxes {
      if box.overlaps(window_of(target, @bounds)) {
        any patch in @patches {
          patch.owner == index and is_patch_of(patch, box, @bounds, @targets)
        }
      }
    }
  }

pub fn Layout.new(bounds: Rect, take targets: List<Target>) -> Layout {
  claim result.bounds == bounds and result.targets == old targets

  // The patches follow `frames`, since ties go by the caller's order.
  frames = frames_of(bounds, targets)
  covers = back_to_front(frames, targets)
  var patches = List<Patch>()
  for at, frame in frames {
    invariant patches.size == at and every i in 0..at {
      patches[i].owner == frames[i].owner and every point: Point {
        is_in_any(point, patches[i].parts)
          == (is_inside(point, frames[i].rect)
            and is_exposed(point, bounds, targets, frames[i].owner))
      }
    }

    patches.push(Patch { owner: frame.owner, parts: uncovered(frame, covers, targets) })
  }

  names_hosts = patches.any(patch => targets[patch.owner].host is not none)
  Layout { bounds, targets, patches, names_hosts }
}

// Returns the index of the target that's exposed at this point, even if it's inert. It searches
// the patches in the caller's order, so don't call it for each of them.
pub fn Layout.target_at(self, point: Point) -> Size? {
  claim @shows(result, point)

  @patches.first_where(patch => patch.parts.any(part => part.has(point)))?.owner
}

pub fn Layout.exposed_parts(self, index: Int) -> List<Rect> {
  claim every point: Point { is_in_any(point, result) == @exposes(index, point) }

  var parts = List<Rect>()
  for at, patch in @patches {
    invariant every point: Point {
      is_in_any(point, parts) == is_in_patch(point, @patches[..at], index)
    }

    if patch.owner == index { parts.extend(patch.parts) }
  }

  parts
}

// Returns the part of the screen in which a target is allowed to show.
pub fn window_of(target: Target, bounds: Rect) -> Rect {
  claim every point: Point {
    is_inside(point, result)
      == (is_inside(point, bounds) and if target.clip is some(clip) { is_inside(point, clip) })
  }

  bounds.intersection(target.clip else bounds)
}

pub fn is_in_front(targets: [Target], front: Size, back: Size) -> Bool {
  proved require front < targets.size, back < targets.size

  (targets[front].layer, front) > (targets[back].layer, back)
}

// Boxes that don't show are left out, so that a long page costs little more than one screen of it.
fn frames_of(bounds: Rect, targets: [Target]) -> List<Frame> {
  claim every frame in result { frame.owner < targets.size and not frame.rect.is_empty() }
  claim every index in 0..targets.size {
    every point: Point {
      is_in_frame(point, result, index)
        == (is_inside(point, bounds) and is_drawn_at(point, targets[index]))
    }
  }

  claim every frame in result {
    any box in targets[frame.owner].boxes {
      frame.rect == box.intersection(window_of(targets[frame.owner], bounds))
    }
  }

  claim every index, target in targets {
    has_frames(result, index, target.boxes, window_of(target, bounds))
  }

  var frames = List<Frame>()
  for owner, target in targets {
    invariant every frame in frames {
      frame.owner < owner and any box in targets[frame.owner].boxes {
        frame.rect == box.intersection(window_of(targets[frame.owner], bounds))
      }
    }

    add_frames(edit frames, owner, target.boxes, window_of(target, bounds))
  }

  frames
}

fn add_frames(edit frames: List<Frame>, owner: Size, boxes: [Rect], window: Rect) {
  claim every index: Int, point: Point {
    is_in_frame(point, frames, index)
      == (is_in_frame(point, old frames, index)
        or (index == owner and is_inside(point, window) and is_in_any(point, boxes)))
  }

  claim every frame in old frames { frames.has(frame) }
  claim every frame in frames {
    (old frames).has(frame)
      or (frame.owner == owner and any box in boxes { frame.rect == box.intersection(window) })
  }

  claim has_frames(frames, owner, boxes, window)

  for box in boxes {
    if box.overlaps(window) { frames.push(Frame { owner, rect: box.intersection(window) }) }
  }
}

// This is the order in which to cut frames out of what they cover. From the front, each card of a
// cascade would be cut into a staircase, with a piece for every card that's over it.
fn back_to_front(frames: [Frame], targets: [Target]) -> List<Frame> {
  proved require every frame in frames { frame.owner < targets.size }
  claim every frame in result { frames.has(frame) }
  claim every frame in frames { result.has(frame) }

  // If the key did the indexing, every proof would rest on a claim that std only assumes.
  layered = frames.map(frame => (targets[frame.owner].layer, frame))
  layered.sorted_by(((layer, _)) => layer).map(((_, frame)) => frame)
}

fn uncovered(frame: Frame, frames: [Frame], targets: [Target]) -> List<Rect> {
  proved require frame.owner < targets.size, every other in frames { other.owner < targets.size }
  claim if not frame.rect.is_empty() { has_none_empty(result) }
  claim every point: Point {
    is_in_any(point, result)
      == (is_inside(point, frame.rect) and not is_hidden(point, frame.owner, frames, targets))
  }

  var parts: List<Rect> = [frame.rect]
  for other in frames {
    if other.rect.overlaps(frame.rect) and is_in_front(targets, other.owner, frame.owner) {
      parts = subtract(parts, other.rect)
      if parts.is_empty() { break }
    }
  }

  parts
}

pub spec fn Layout.exposes(self, index: Int, point: Point) -> Bool {
  is_exposed(point, @bounds, @targets, index)
}

// A hit has to meet this, which keeps rule 1 in NOTES.md.
pub spec fn Layout.is_choosable_at(self, index: Int, point: Point) -> Bool {
  @exposes(index, point) and @targets[index].kind is not :inert
}

// Whether this is the one target that's exposed at the point, or none if no target is.
pub spec fn Layout.shows(self, target: Size?, point: Point) -> Bool {
  (if target is some(index) { @exposes(index, point) }) and every index in 0..@targets.size {
    if @exposes(index, point) { target == some(index) }
  }
}

pub spec fn is_in_patch(point: Point, patches: [Patch], index: Int) -> Bool {
  any patch in patches { patch.owner == index and is_in_any(point, patch.parts) }
}

spec fn is_in_frame(point: Point, frames: [Frame], index: Int) -> Bool {
  any frame in frames { frame.owner == index and is_inside(point, frame.rect) }
}

spec fn is_hidden(point: Point, index: Int, frames: [Frame], targets: [Target]) -> Bool {
  any frame in frames {
    is_over(targets, frame.owner, index) and is_inside(point, frame.rect)
  }
}

spec fn has_frames(frames: [Frame], index: Int, boxes: [Rect], window: Rect) -> Bool {
  every box in boxes {
    if box.overlaps(window) {
      any frame in frames {
        frame.owner == index and frame.rect == box.intersection(window)
      }
    }
  }
}

// Whether the patch has just what's exposed of this box.
pub spec fn is_patch_of(patch: Patch, box: Rect, bounds: Rect, targets: [Target]) -> Bool {
  every point: Point {
    is_in_any(point, patch.parts)
      == (is_inside(point, box) and is_exposed(point, bounds, targets, patch.owner))
  }
}
