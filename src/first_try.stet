// Decides a touch on the unmagnified screen, which is the only place where hosts matter. If it's
// in doubt, `Screen.resolve` then lets a recent target settle it, or opens a magnifier.

part proofs/first_try

import ./choice {
  Choice, best_of, choose, contenders_among, decide, enclosed_hit, hit_of, is_close_call,
  is_drawn_from, wins_if_unrivaled,
}
import ./geometry { Length, Point }
import ./hosts {
  after_hosts_stand_aside, choose_near_miss, gives_way, hosts_go_by_the_aim, hosts_matter,
  is_favored, is_for_guests, is_near_middle, leaves_out_hosts, touched_guests,
}
import ./layout { Layout }
import ./promises {
  asks_only_in_doubt, is_aimed_at, is_deliberate, is_in_doubt, offers_aimed_target,
  offers_only_what_is_reached, offers_only_what_shows, picks_enclosing_target, picks_lone_target,
}
import ./scoring { Candidate, candidates }
import ./touch { Offset, Touch, aim_of, undo_offset }

pub fn first_try(layout: Layout, touch: Touch, offset: Offset, min_size: Length) -> Choice {
  claim offers_only_what_shows(result, layout)
  claim picks_enclosing_target(result, touch, layout)
  claim offers_only_what_is_reached(result, touch, offset, layout, min_size)
  claim picks_lone_target(result, touch, offset, layout, min_size)
  claim asks_only_in_doubt(result, layout)
  claim offers_aimed_target(result, touch, offset, layout)
  claim if result is :sure(hit) { is_deliberate(hit.target, touch, offset, layout) }
  claim every host in 0..layout.targets.size {
    if gives_way(touch, offset, layout, host, min_size) {
      is_for_guests(result, touch, layout, host)
    }
  }

  claim every guest in 0..layout.targets.size {
    if is_favored(touch, offset, layout, guest, min_size) {
      leaves_out_hosts(result, layout, guest)
    }
  }

  // These keep rules 7 to 9 in NOTES.md.
  spec plain = choice_ignoring_hosts(layout, touch, offset, min_size)
  claim hosts_matter(touch, offset, layout, min_size) or identical(result, plain)
  claim if result is :sure(hit) and layout.targets[hit.target].kind is :destructive {
    identical(result, plain)
  }

  claim if choose(layout, touch, offset, min_size) returns scored {
    if scored is :sure(hit)
        and is_aimed_at(touch, offset, layout, hit.target)
        and is_near_middle(aim_of(touch, offset, layout.bounds), layout, hit.target, min_size) {
      result is :sure(same) and same == hit
    }
  }

  // 1. A touch that's centered off the screen misses.
  if not layout.bounds.has(touch.center) { return :nothing }

  // 2. A finger that's wholly on a target gets it.
  aim = undo_offset(touch, offset, layout.bounds)
  if enclosed_hit(layout, touch, aim) is some(hit) { return :sure(hit) }

  // 3. A host gives way to a near miss of its guests, and then only they compete.
  under_aim = layout.target_at(aim)
  touched = touched_guests(layout, touch)
  proof hosts_go_by_the_aim(touched, touch, offset, layout, under_aim, min_size)
  if choose_near_miss(touched, layout, touch, aim, under_aim, min_size) is some(choice) {
    return choice
  }

  // 4. Of the targets in reach, the hosts of a guest that's aimed at stand aside.
  all = candidates(layout, touch, aim, under_aim, min_size)
  competing = after_hosts_stand_aside(all, touched, layout, under_aim)

  // 5. The scores decide, but a destructive target has to be aimed at.
  hit_or_ask(competing, layout, aim, under_aim)
}

// The best score wins, unless it's a close call, or the winner is destructive and wasn't aimed at.
fn hit_or_ask(competing: [Candidate], layout: Layout, aim: Point, under_aim: Size?) -> Choice {
  proved require every candidate in competing {
    layout.is_choosable_at(candidate.target, candidate.point)
  }

  proved require every candidate in competing {
    if candidate.is_under(aim) { under_aim == candidate.target }
  }

  claim (result is :nothing) == competing.is_empty()
  claim is_drawn_from(result, competing)
  claim offers_only_what_shows(result, layout)
  claim asks_only_in_doubt(result, layout)
  claim if result is :sure(hit) and layout.targets[hit.target].kind is :destructive {
    under_aim == hit.target
      and any candidate in competing { candidate.target == hit.target and candidate.is_pressed }
  }

  claim if result is :unsure(listed)
      and layout.targets[listed[0].target].kind is :destructive
      and (any candidate in competing { candidate.is_under(aim) }) {
    any contender in listed { under_aim == contender.target }
  }

  claim wins_if_unrivaled(result, competing, layout)
  claim if decide(competing, layout, aim) returns scored {
    if scored is :sure(hit)
        and layout.targets[hit.target].kind is :destructive
        and under_aim != hit.target {
      identical(result, :unsure([best_of(competing)]))
    } else {
      identical(result, scored)
    }
  }

  contenders = contenders_among(competing, layout, aim)
  best = contenders.first() else return :nothing
  if is_close_call(contenders, layout) { return :unsure(contenders) }
  if layout.targets[best.target].kind is :destructive and under_aim != best.target {
    return :unsure([best])  // Its other boxes may be too far away to magnify.
  }

  :sure(hit_of(best))
}
