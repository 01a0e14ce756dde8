// Decides a touch on the unmagnified screen, which is the only place where hosts matter.

import ./choice {
  Choice, Hit, best_of, best_stays_best, choose, decide, enclosing_target, front_runners,
  is_aimed_at, is_fair, is_safe, is_wholly_on, reaches, reaches_only, respects_aim,
}
import ./enlarge { would_be_enlarged_to, would_grow_to }
import ./geometry { Length, Point, Rect, bounding_box, is_inside, is_within }
import ./hosts { has_host, host_of, is_guest_of, sits_on }
import ./layout { Layout, Patch }
import ./scoring {
  Candidate, candidate_for, candidates, is_behind_panel, is_corrected, is_sound, is_touching,
}
import ./touch { Offset, Touch, aim_of, aimed, overlaps_any }

pub fn first_try(layout: Layout, touch: Touch, offset: Offset, min_size: Length) -> Choice {
  claim keeps_the_rules(result, touch, offset, layout, min_size)

  choice_by_hosts(layout, touch, offset, min_size) else choose(layout, touch, offset, min_size)
}

// Returns none if hosts make no difference to this touch.
fn choice_by_hosts(layout: Layout, touch: Touch, offset: Offset, min_size: Length) -> Choice? {
  claim if result is some(choice) { keeps_the_rules(choice, touch, offset, layout, min_size) }

  if not layout.names_hosts or not layout.bounds.has(touch.center) { return none }
  touched = touched_guests(layout, touch)
  if touched.is_empty() or enclosing_target(layout, touch) is not none { return none }
  aim = aimed(touch, offset, layout.bounds)
  under_aim = try layout.target_at(aim.center)

  // A guest that's touched competes with all its boxes, as any target does.
  guests = layout.patches.filter(patch => {
    touched.has(patch.owner) and is_guest_of(layout.targets, patch.owner, under_aim)
  })

  if guests.any(patch => would_grow_to(aim.center, layout, patch, min_size))
      and not is_at_middle(aim.center, layout, under_aim, min_size) {
    prove every patch in guests {
      sits_on(layout.targets, patch.owner, under_aim) and is_touching(touch, layout, patch.owner)
    }

    prove every patch in guests {
      patch.owner != under_aim and reaches(touch, offset, layout, patch.owner, min_size)
    }

    prove reaches(touch, offset, layout, under_aim, min_size)
    prove every index in 0..layout.targets.size {
      not reaches_only(touch, offset, layout, index, min_size)
    }

    prove every index in 0..layout.targets.size { not is_wholly_on(touch, layout, index) }
    prove every index in 0..layout.targets.size {
      if is_aimed_at(touch, offset, layout, index) { index == under_aim }
    }

    return give_way(under_aim, guests, layout, touch, aim, min_size)
  }

  if not touched.has(under_aim) or layout.targets[under_aim].kind is not :ordinary { return none }
  all = candidates(layout, touch, aim, min_size)
  competing = all_but_hosts(all, layout, under_aim)
  prove not sits_on(layout.targets, under_aim, under_aim)
  prove every candidate in all {
    if candidate.point == aim.center { candidate.target == under_aim }
  }

  prove reaches(touch, offset, layout, under_aim, min_size)
  prove any candidate in competing {
    candidate.point == aim.center and candidate.target == under_aim
  }

  prove every candidate in competing {
    is_sound(candidate, layout, touch)
      and is_fair(
        Hit { target: candidate.target, point: candidate.point },
        touch,
        offset,
        layout,
        min_size,
      )
      and if candidate.point == aim.center { candidate.target == under_aim }
  }

  prove every index in 0..layout.targets.size { not is_wholly_on(touch, layout, index) }
  prove every index in 0..layout.targets.size {
    if is_aimed_at(touch, offset, layout, index) { index == under_aim }
  }

  decide(competing, layout, aim.center)
}

fn all_but_hosts(all: [Candidate], layout: Layout, guest: Size) -> List<Candidate> {
  proved require guest < layout.targets.size
  proved require every candidate in all { candidate.target < layout.targets.size }
  claim every rest in result {
    not sits_on(layout.targets, guest, rest.target)
      and any candidate in all { identical(candidate, rest) }
  }

  claim every candidate in all {
    sits_on(layout.targets, guest, candidate.target)
      or any rest in result { identical(candidate, rest) }
  }

  claim if not all.is_empty() and not sits_on(layout.targets, guest, best_of(all).target) {
    not result.is_empty() and identical(best_of(result), best_of(all))
  }

  proof best_stays_best(all, candidate => not sits_on(layout.targets, guest, candidate.target))
  kept = all.filter(candidate => not is_guest_of(layout.targets, guest, candidate.target))
  prove identical(
    kept,
    all.filter(candidate => not sits_on(layout.targets, guest, candidate.target)),
  )
  kept
}

// Returns the targets that have a host, and that the finger really touches.
fn touched_guests(layout: Layout, touch: Touch) -> Set<Size> {
  claim every index: Size {
    result.has(index) == (has_host(layout.targets, index) and is_touching(touch, layout, index))
  }

  var touched = Set<Size>()
  for at, patch in layout.patches {
    invariant every index: Size {
      touched.has(index)
        == (has_host(layout.targets, index) and any i in 0..at {
          layout.patches[i].owner == index and overlaps_any(touch, layout.patches[i].parts)
        })
    }

    if host_of(layout.targets, patch.owner) is not none and overlaps_any(touch, patch.parts) {
      touched.add(patch.owner)
    }
  }

  touched
}

// A host keeps its middle, or a short chip would be swallowed by the margin of its cross.
fn is_at_middle(aim: Point, layout: Layout, host: Size, min_size: Length) -> Bool {
  extent = bounding_box(layout.exposed_parts(host))
  (aim.x - (extent.left + extent.width() / 2)).abs() <= min_size / 4
    and (aim.y - (extent.top + extent.height() / 2)).abs() <= min_size / 4
}

// Decides among the guests of the host that's under the aim, as if that host were inert.
fn give_way(
  host: Size,
  guests: [Patch],
  layout: Layout,
  touch: Touch,
  aim: Touch,
  min_size: Length,
) -> Choice {
  proved require layout.exposes(host, aim.center), layout.targets[host].kind is not :inert
  proved require every patch in guests { layout.patches.has(patch) }
  proved require guests.any(patch => would_grow_to(aim.center, layout, patch, min_size))
  claim result is not :nothing
  claim if result is :sure(hit) {
    is_among(hit.target, hit.point, guests, aim.center, layout)
      and layout.targets[hit.target].kind is :ordinary
  }

  claim if result is :unsure(contenders) {
    spec last = contenders.size - 1
    last > 0
      and contenders[last].target == host
      and is_sound(contenders[last], layout, touch)
      and is_corrected(contenders[last].point, aim.center, layout, host)
      and every at in 0..last {
        is_among(contenders[at].target, contenders[at].point, guests, aim.center, layout)
      }
  }

  runners = front_runners(guest_candidates(guests, layout, touch, aim, min_size))
  best = runners.first() else never
  has_rival = runners.any(other => other.target != best.target)
  if not has_rival and layout.targets[best.target].kind is :ordinary {
    return :sure(Hit { target: best.target, point: best.point })
  }

  all = candidates(layout, touch, aim, min_size)
  at_aim = all.first_where(each => each.target == host and each.point == aim.center) else never
  :unsure(runners + [at_aim])
}

// Scores these patches as if the space under the aim were free.
fn guest_candidates(
  guests: [Patch],
  layout: Layout,
  touch: Touch,
  aim: Touch,
  min_size: Length,
) -> List<Candidate> {
  proved require every patch in guests { layout.patches.has(patch) }
  claim every candidate in result {
    is_among(candidate.target, candidate.point, guests, aim.center, layout)
      and if candidate.is_pressed { is_touching(touch, layout, candidate.target) }
  }

  claim every patch in guests {
    if would_grow_to(aim.center, layout, patch, min_size)
        and not is_behind_panel(aim.center, layout, patch.owner) {
      not result.is_empty()
    }
  }

  var found = List<Candidate>()
  for at, patch in guests {
    invariant every candidate in found {
      is_among(candidate.target, candidate.point, guests, aim.center, layout)
        and if candidate.is_pressed { is_touching(touch, layout, candidate.target) }
    }

    invariant every i in 0..at {
      if would_grow_to(aim.center, layout, guests[i], min_size)
          and not is_behind_panel(aim.center, layout, guests[i].owner) {
        not found.is_empty()
      }
    }

    is_enlarged = would_grow_to(aim.center, layout, patch, min_size)
    found.push(candidate_for(patch, is_enlarged, layout, touch, aim) else continue)
  }

  found
}

// Whether the target has one of these patches, and the point is a corrected point of it.
spec fn is_among(target: Int, point: Point, patches: [Patch], aim: Point, layout: Layout) -> Bool {
  layout.exposes(target, point)
    and is_corrected(point, aim, layout, target)
    and any patch in patches { patch.owner == target }
}

// What `choose` promises, which hosts mustn't undo.
pub spec fn keeps_the_rules(
  choice: Choice,
  touch: Touch,
  offset: Offset,
  layout: Layout,
  min_size: Int,
) -> Bool {
  (every index in 0..layout.targets.size {
    if is_wholly_on(touch, layout, index) or reaches_only(touch, offset, layout, index, min_size) {
      choice is :sure(hit) and hit.target == index
    }
  })
    and match choice {
      :nothing => true
      :sure(hit) => is_safe(hit, layout, touch)
        and respects_aim(hit.target, touch, offset, layout)
        and is_fair(hit, touch, offset, layout, min_size)
      :unsure(contenders) => (every contender in contenders {
        is_sound(contender, layout, touch)
          and is_fair(
            Hit { target: contender.target, point: contender.point },
            touch,
            offset,
            layout,
            min_size,
          )
      })
        and (any contender in contenders {
          contender.target != contenders[0].target
            or layout.targets[contender.target].kind is :destructive
        })
        and every index in 0..layout.targets.size {
          if layout.targets[contenders[0].target].kind is :destructive
              and is_aimed_at(touch, offset, layout, index) {
            any contender in contenders { contender.target == index }
          }
        }
    }
}
