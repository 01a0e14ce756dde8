// Decides a touch on the unmagnified screen, which is the only place where hosts matter.

import ./choice { Choice, choose, decide, enclosing_target, front_runners }
import ./enlarge { would_be_enlarged_to, would_grow_to }
import ./geometry { Length }
import ./hosts {
  all_but_hosts, choose_among_guests, gives_way, hosts_matter, is_favored, is_for_guests,
  is_kept_by_host, is_near_middle, is_touched_guest, leaves_out_hosts, patches_on, touched_guests,
}
import ./layout { Layout }
import ./promises {
  asks_only_in_doubt, is_aimed_at, is_deliberate, is_wholly_on, offers_aimed_target,
  offers_only_what_is_reached, offers_only_what_shows, picks_enclosing_target, picks_lone_target,
  reaches,
}
import ./scoring { candidates }
import ./touch { Offset, Touch, aim_of, undo_offset }

pub fn first_try(layout: Layout, touch: Touch, offset: Offset, min_size: Length) -> Choice {
  claim offers_only_what_shows(result, layout)
  claim picks_enclosing_target(result, touch, layout)
  claim offers_only_what_is_reached(result, touch, offset, layout, min_size)
  claim picks_lone_target(result, touch, offset, layout, min_size)
  claim asks_only_in_doubt(result, layout)
  claim offers_aimed_target(result, touch, offset, layout)
  claim if result is :sure(hit) { is_deliberate(hit.target, touch, offset, layout) }
  claim every host in 0..layout.targets.size {
    if gives_way(touch, offset, layout, host, min_size) {
      is_for_guests(result, touch, layout, host)
    }
  }

  claim every guest in 0..layout.targets.size {
    if is_favored(touch, offset, layout, guest, min_size) {
      leaves_out_hosts(result, layout, guest)
    }
  }

  spec plain = plain_try(layout, touch, offset, min_size)
  claim hosts_matter(touch, offset, layout, min_size) or identical(result, plain)
  claim if result is :sure(hit) and layout.targets[hit.target].kind is :destructive {
    identical(result, plain)
  }

  claim if choose(layout, touch, offset, min_size) returns before {
    if before is :sure(hit)
        and is_aimed_at(touch, offset, layout, hit.target)
        and is_near_middle(aim_of(touch, offset, layout.bounds), layout, hit.target, min_size) {
      result is :sure(same) and same == hit
    }
  }

  choice_by_hosts(layout, touch, offset, min_size) else plain_try(layout, touch, offset, min_size)
}

// Decides a first try as if no hosts were named. It differs from `choose`, which also serves a
// second try, in asking about a destructive winner that wasn't aimed at.
pub fn plain_try(layout: Layout, touch: Touch, offset: Offset, min_size: Length) -> Choice {
  claim offers_only_what_shows(result, layout)
  claim picks_enclosing_target(result, touch, layout)
  claim offers_only_what_is_reached(result, touch, offset, layout, min_size)
  claim picks_lone_target(result, touch, offset, layout, min_size)
  claim asks_only_in_doubt(result, layout)
  claim offers_aimed_target(result, touch, offset, layout)
  claim if result is :sure(hit) { is_deliberate(hit.target, touch, offset, layout) }

  spec scored = choose(layout, touch, offset, min_size)
  claim if scored is :sure(hit) and not is_deliberate(hit.target, touch, offset, layout) {
    result is :unsure(contenders) and contenders.size == 1 and contenders[0].target == hit.target
  } else {
    identical(result, scored)
  }

  choice = choose(layout, touch, offset, min_size)
  :sure(winner) = choice else return choice
  if layout.targets[winner.target].kind is not :destructive { return choice }
  aim = undo_offset(touch, offset, layout.bounds)
  if layout.target_at(aim) == winner.target or enclosing_target(layout, touch) is not none {
    return choice
  }

  // Only its best box is asked about, since its others may be too far away to magnify.
  best = front_runners(candidates(layout, touch, aim, layout.target_at(aim), min_size)).first()
    else never
  :unsure([best])
}

// Returns none if hosts make no difference to this touch.
fn choice_by_hosts(layout: Layout, touch: Touch, offset: Offset, min_size: Length) -> Choice? {
  claim if result is some(choice) {
    offers_only_what_shows(choice, layout)
      and picks_enclosing_target(choice, touch, layout)
      and offers_only_what_is_reached(choice, touch, offset, layout, min_size)
      and picks_lone_target(choice, touch, offset, layout, min_size)
      and asks_only_in_doubt(choice, layout)
      and offers_aimed_target(choice, touch, offset, layout)
  }

  claim (result is not none) == hosts_matter(touch, offset, layout, min_size)
  claim if result is some(choice) {
    every index in 0..layout.targets.size {
      (if gives_way(touch, offset, layout, index, min_size) {
        is_for_guests(choice, touch, layout, index)
      })
        and if is_favored(touch, offset, layout, index, min_size) {
          leaves_out_hosts(choice, layout, index)
        }
    }
  }

  claim if result is some(:sure(hit)) { layout.targets[hit.target].kind is :ordinary }
  claim if result is some(choice)
      and choose(layout, touch, offset, min_size) is :sure(hit)
      and is_aimed_at(touch, offset, layout, hit.target)
      and is_near_middle(aim_of(touch, offset, layout.bounds), layout, hit.target, min_size) {
    choice is :sure(same) and same == hit
  }

  if not layout.names_hosts or not layout.bounds.has(touch.center) { return none }
  touched = touched_guests(layout, touch)
  if touched.is_empty() or enclosing_target(layout, touch) is not none { return none }
  aim = undo_offset(touch, offset, layout.bounds)
  under_aim = try layout.target_at(aim)
  prove every index in 0..layout.targets.size {
    not is_wholly_on(touch, layout, index) and if layout.exposes(index, aim) { index == under_aim }
  }

  guests = patches_on(under_aim, touched, layout)
  is_near_miss = guests.any(patch => would_grow_to(aim, layout, patch, min_size))
  prove every patch in guests { is_touched_guest(touch, layout, patch.owner, under_aim) }
  prove is_near_miss == any guest in 0..layout.targets.size {
    is_touched_guest(touch, layout, guest, under_aim)
      and would_be_enlarged_to(aim, layout, guest, min_size)
  }

  if is_near_miss and not is_kept_by_host(aim, layout, under_aim, min_size) {
    prove reaches(touch, offset, layout, under_aim, min_size)
    prove every patch in guests {
      patch.owner != under_aim and reaches(touch, offset, layout, patch.owner, min_size)
    }

    return choose_among_guests(under_aim, guests, layout, touch, aim, min_size)
  }

  // If the aim is on an ordinary guest that's touched, its hosts stand aside.
  if not touched.has(under_aim) or layout.targets[under_aim].kind is not :ordinary { return none }
  competing = all_but_hosts(candidates(layout, touch, aim, under_aim, min_size), layout, under_aim)
  prove reaches(touch, offset, layout, under_aim, min_size)
  prove any candidate in competing { candidate.point == aim and candidate.target == under_aim }

  decide(competing, layout, aim)
}
