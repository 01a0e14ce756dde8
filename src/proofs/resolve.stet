// What's proved of `Screen.resolve`, beyond its own claims. Each lemma is one rule, and holds for
// every screen, touch, offset and recent target. The rules' numbers are those in NOTES.md.

part of touchtargets

pub proof fn off_screen_misses(screen: Screen, touch: Touch, offset: Offset, recent: Int?) {
  spec answer = screen.resolve(touch, offset, recent)
  claim if not is_inside(touch.center, screen.layout.bounds) { answer is :miss }
}

// A hit is in reach and has a corrected point, and each contender is in reach.
pub proof fn answer_is_in_reach(screen: Screen, touch: Touch, offset: Offset, recent: Int?) {
  spec answer = screen.resolve(touch, offset, recent)
  claim if answer is :hit(hit) {
    is_reached_and_corrected(hit, touch, offset, screen.layout, screen.min_size)
  }

  claim if answer is :magnify(magnifier) {
    every index in magnifier.contenders {
      reaches(touch, offset, screen.layout, index, screen.min_size)
    }
  }
}

// An ordinary target wins if nothing else is in reach, unless the aim is on a panel in front of it.
pub proof fn lone_target_wins(screen: Screen, touch: Touch, offset: Offset, recent: Int?) {
  spec answer = screen.resolve(touch, offset, recent)
  claim every index in 0..screen.layout.targets.size {
    if reaches_only(touch, offset, screen.layout, index, screen.min_size) {
      answer is :hit(hit) and hit.target == index
    }
  }
}

// The scores' winner stands, unless hosts matter or rule 3 forbids it. In that last case it's asked
// about alone, if anything can be magnified.
pub proof fn best_score_stands(screen: Screen, touch: Touch, offset: Offset, recent: Int?) {
  spec answer = screen.resolve(touch, offset, recent)
  claim if choose(screen.layout, touch, offset, screen.min_size) returns scored {
    if scored is :sure(hit) and not hosts_matter(touch, offset, screen.layout, screen.min_size) {
      if is_deliberate(hit.target, touch, offset, screen.layout) {
        answer is :hit(same) and same == hit
      } else if screen.layout.bounds.width() >= 2 and screen.layout.bounds.height() >= 2 {
        answer is :magnify(magnifier)
          and every index in magnifier.contenders { index == hit.target }
      }
    }
  }
}

// Rule 5: a magnifier fits on the screen, and shows some of each contender.
pub proof fn each_contender_shows(screen: Screen, touch: Touch, offset: Offset, recent: Int?) {
  spec answer = screen.resolve(touch, offset, recent)
  claim if answer is :magnify(magnifier) {
    is_within(magnifier.region, screen.layout.bounds)
      and is_within(magnifier.view, screen.layout.bounds)
  }

  claim if answer is :magnify(magnifier) {
    every index in magnifier.contenders {
      any point: Point {
        is_inside(point, magnifier.region) and screen.layout.is_choosable_at(index, point)
      }
    }
  }

  answer_follows_choice(screen, touch, offset, recent)
}

// Rule 5: a magnifier never asks about a target that can't be chosen in it. For each contender
// there's a spot where a precise touch wins, whatever the offset is by then.
pub proof fn each_contender_can_win(screen: Screen, touch: Touch, offset: Offset) {
  claim if screen.resolve(touch, offset) is :magnify(magnifier) {
    every index in magnifier.contenders {
      any spot: Point {
        every later: Offset {
          screen.retry(magnifier, Touch { center: spot, radius: 0 }, later) is some(hit)
            and hit.target == index
        }
      }
    }
  }

  each_contender_shows(screen, touch, offset, none)
  if screen.resolve(touch, offset) is :magnify(magnifier) {
    prove every index in magnifier.contenders {
      any spot: Point {
        is_wholly_on_image(Touch { center: spot, radius: 0 }, screen.layout, magnifier, index)
      }
    } by {
      has_a_sure_spot(screen.layout, magnifier, index)
    }
  }
}

// A magnifier only asks about a single target if that one is destructive.
pub proof fn only_doubt_magnifies(screen: Screen, touch: Touch, offset: Offset, recent: Int?) {
  spec answer = screen.resolve(touch, offset, recent)
  claim if answer is :magnify(magnifier) {
    any index in magnifier.contenders {
      index != magnifier.contenders[0] or screen.layout.targets[index].kind is :destructive
    }
  }
}

// If a destructive target leads, the person is also offered the one that they aimed at.
pub proof fn aimed_target_is_listed(screen: Screen, touch: Touch, offset: Offset, recent: Int?) {
  spec answer = screen.resolve(touch, offset, recent)
  claim if answer is :magnify(magnifier)
      and screen.layout.targets[magnifier.contenders[0]].kind is :destructive {
    every index in 0..screen.layout.targets.size {
      if is_aimed_at(touch, offset, screen.layout, index) { magnifier.contenders.has(index) }
    }
  }
}

// A host that gives way is only the hit if it's recent, but it's always offered in a magnifier.
pub proof fn near_miss_goes_to_guests(screen: Screen, touch: Touch, offset: Offset, recent: Int?) {
  spec answer = screen.resolve(touch, offset, recent)
  claim every host in 0..screen.layout.targets.size {
    if gives_way(touch, offset, screen.layout, host, screen.min_size) {
      match answer {
        :hit(hit) => (hit.target == host and recent == host)
          or (is_touched_guest(touch, screen.layout, hit.target, host)
            and screen.layout.targets[hit.target].kind is :ordinary)
        :magnify(magnifier) => magnifier.contenders.has(host)
          and every index in magnifier.contenders {
            index == host or is_touched_guest(touch, screen.layout, index, host)
          }
        :miss => true
      }
    }
  }

  answer_follows_choice(screen, touch, offset, recent)
}

// The hosts of a guest that's aimed at are neither chosen nor listed.
pub proof fn hosts_stand_aside(screen: Screen, touch: Touch, offset: Offset, recent: Int?) {
  spec answer = screen.resolve(touch, offset, recent)
  claim every guest in 0..screen.layout.targets.size {
    if is_favored(touch, offset, screen.layout, guest, screen.min_size) {
      match answer {
        :hit(hit) => not sits_on(screen.layout.targets, guest, hit.target)
        :magnify(magnifier) => every index in magnifier.contenders {
          not sits_on(screen.layout.targets, guest, index)
        }
        :miss => true
      }
    }
  }

  answer_follows_choice(screen, touch, offset, recent)
}

// Hosts change an answer only by those two rules.
pub proof fn hosts_change_nothing_else(screen: Screen, touch: Touch, offset: Offset, recent: Int?) {
  spec answer = screen.resolve(touch, offset, recent)
  claim hosts_matter(touch, offset, screen.layout, screen.min_size)
    or identical(answer, screen.answer_ignoring_hosts(touch, offset, recent))
}

// Rule 7: a destructive target is only chosen if it would be with hosts ignored.
pub proof fn hosts_never_delete(screen: Screen, touch: Touch, offset: Offset, recent: Int?) {
  spec answer = screen.resolve(touch, offset, recent)
  claim if answer is :hit(hit) and screen.layout.targets[hit.target].kind is :destructive {
    screen.answer_ignoring_hosts(touch, offset, recent) is :hit(same) and same == hit
  }
}

// Rule 8: the scores' winner stands if the aim is on it at its middle.
pub proof fn host_keeps_its_middle(screen: Screen, touch: Touch, offset: Offset, recent: Int?) {
  spec answer = screen.resolve(touch, offset, recent)
  claim if choose(screen.layout, touch, offset, screen.min_size) returns scored {
    if scored is :sure(hit)
        and is_aimed_at(touch, offset, screen.layout, hit.target)
        and is_near_middle(
          aim_of(touch, offset, screen.layout.bounds),
          screen.layout,
          hit.target,
          screen.min_size,
        ) {
      answer is :hit(same) and same == hit
    }
  }
}

// Rule 9: hosts change nothing if the finger touches no guest.
pub proof fn guests_must_be_touched(screen: Screen, touch: Touch, offset: Offset, recent: Int?) {
  spec answer = screen.resolve(touch, offset, recent)
  claim if every index in 0..screen.layout.targets.size {
    not (has_host(screen.layout.targets, index) and is_touching(touch, screen.layout, index))
  } {
    identical(answer, screen.answer_ignoring_hosts(touch, offset, recent))
  }
}

// Rule 10: a recent target only turns a magnifier that lists it into a hit, and never deletes.
pub proof fn recent_only_settles(screen: Screen, touch: Touch, offset: Offset, recent: Int?) {
  spec answer = screen.resolve(touch, offset, recent)
  spec usual = screen.resolve(touch, offset, none)
  claim identical(answer, usual)
    or (answer is :hit(hit)
      and recent == hit.target
      and lists(usual, hit.target)
      and screen.layout.targets[hit.target].kind is not :destructive)
}

// An ordinary recent contender always wins.
pub proof fn recent_contender_wins(screen: Screen, touch: Touch, offset: Offset, recent: Int?) {
  spec answer = screen.resolve(touch, offset, recent)
  spec usual = screen.resolve(touch, offset, none)
  claim every index in 0..screen.layout.targets.size {
    if recent == index and lists(usual, index) and screen.layout.targets[index].kind is :ordinary {
      answer is :hit(hit) and hit.target == index
    }
  }
}

// An answer names just the targets of the choice that it came from, so what `first_try` claims of
// those carries over.
proof fn answer_follows_choice(screen: Screen, touch: Touch, offset: Offset, recent: Int?) {
  spec choice = first_try(screen.layout, touch, offset, screen.min_size)
  claim match screen.resolve(touch, offset, recent) {
    :miss => choice is :nothing
      or (choice is :unsure(contenders) and not can_magnify(contenders, screen.layout.bounds))
    :hit(hit) => (choice is :sure(same) and same == hit)
      or (recent == hit.target
        and choice is :unsure(contenders)
        and screen.layout.targets[hit.target].kind is :ordinary
        and any contender in contenders { contender.target == hit.target })
    :magnify(magnifier) => choice is :unsure(contenders)
      and (every contender in contenders { magnifier.contenders.has(contender.target) })
      and every index in magnifier.contenders {
        any contender in contenders {
          contender.target == index and is_inside(contender.point, magnifier.region)
        }
      }
  }
}

// What `resolve` would return if no hosts were named. Only the claims above call this.
fn Screen.answer_ignoring_hosts(self, touch: Touch, offset: Offset, recent: Int?) -> Outcome {
  match choice_ignoring_hosts(@layout, touch, offset, @min_size) {
    :sure(hit) => :hit(hit)
    :nothing => :miss
    :unsure(contenders) => {
      if settle(recent, contenders, @layout, touch, offset, @min_size) is some(hit) {
        return :hit(hit)
      }

      :magnify(magnify(contenders, @layout.bounds, touch.radius, @min_size) else return :miss)
    }
  }
}

spec fn lists(outcome: Outcome, index: Int) -> Bool {
  outcome is :magnify(magnifier) and any contender in magnifier.contenders { contender == index }
}
