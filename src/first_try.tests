// Compares a first try with a slow model of the rules for hosts, and for a destructive target that
// isn't aimed at. The model paints the screen to see what's touched, and gets its margins and
// scores from screens that name no hosts.
import random

import ./choice { Hit }
import ./enlarge { is_in_margin }
import ./scenes { nested_targets, painted, points_of, small_screen, without_hosts }
import ./target { Target }

type Rule = as_if_unnamed | asks_first | gives_way | keeps_middle | hosts_stand_aside

fn hosts_of(targets: [Target], guest: Int) -> List<Int> {
  back_to_front = List.filled_by(targets.size, i => Int(i)).sorted_by(i => targets[i].layer)
  var hosts = List<Int>(), at = guest
  while targets[at].host is some(host)
      and back_to_front[..(back_to_front.find(at) else panic("it's listed"))].has(host)
      and [at, host].all(i => targets[i].kind != :inert) {
    hosts.push(host)
    at = host
  }

  hosts
}

fn is_central(place: Int, places: [Int], min_size: Int) -> Bool {
  sorted = places.sorted()
  middle = sorted[0] + (sorted[sorted.size - 1] + 1 - sorted[0]) / 2
  4 * (place - middle).abs() <= min_size
}

fn among_guests(all: [Candidate], host: Candidate, targets: [Target]) -> Choice {
  ranked = all.sorted_by(candidate => -candidate.score)
  best = ranked[0]
  close = ranked.filter(candidate => candidate.score >= 7 * best.score / 10)
  if close.all(other => other.target == best.target) and targets[best.target].kind == :ordinary {
    return :sure(Hit { target: best.target, point: best.point })
  }

  :unsure(close + [host])
}

fn model(
  targets: [Target],
  canvas: Map<Point, Int>,
  touch: Touch,
  offset: Offset,
  min_size: Length,
) -> (Rule, Choice) {
  plain = Layout(small_screen, without_hosts(targets))
  by_scores = choose(plain, touch, offset, min_size)
  contact = points_of(small_screen)
    .filter(point => point.squared_distance(touch.center) <= touch.radius.pow(2))
    .map(point => canvas.get(point) else -1)
  aim = undo_offset(touch, offset, small_screen)
  if not small_screen.has(touch.center)
      or contact.all(i => i == contact[0] and i >= 0 and targets[i].kind != :inert) {
    return (:as_if_unnamed, by_scores)
  }

  all = candidates(plain, touch, aim, plain.target_at(aim), min_size)
  if by_scores is :sure(hit)
      and targets[hit.target].kind is :destructive
      and canvas.get(aim) != hit.target {
    return (:asks_first, :unsure([all.sorted_by(each => -each.score)[0]]))
  }

  under_aim = canvas.get(aim) else return (:as_if_unnamed, by_scores)
  var changed = without_hosts(targets)
  changed[under_aim].kind = :inert
  if_inert = Layout(small_screen, changed)
  guests = Set.of(contact.filter(i => i >= 0 and hosts_of(targets, i).has(under_aim)))
  is_near_miss = if_inert.patches.any(patch => {
    guests.has(patch.owner) and is_in_margin(aim, under_aim, if_inert, patch, min_size)
  })

  cells = canvas.keys().filter(point => canvas[point] == under_aim)
  is_kept = is_central(aim.x, cells.map(point => Int(point.x)), min_size)
    and is_central(aim.y, cells.map(point => Int(point.y)), min_size)
  if is_near_miss and not is_kept {
    host = all.filter(each => each.target == under_aim and each.point == aim)[0]
    competing =
      candidates(if_inert, touch, aim, under_aim, min_size).filter(each => guests.has(each.target))
    return (:gives_way, among_guests(competing, host, targets))
  }

  hosts = hosts_of(targets, under_aim)
  if not hosts.is_empty() and targets[under_aim].kind == :ordinary and contact.has(under_aim) {
    competing = all.filter(each => not hosts.has(each.target))
    return (:hosts_stand_aside, decide(competing, plain, aim))
  }

  (if is_near_miss { :keeps_middle } else { :as_if_unnamed }, by_scores)
}

test "a first try agrees with a model of its own rules" {
  var rng = random.new(1), uses = Map<Rule, Int>()
  for _ in 0..600 {
    targets = nested_targets(edit rng)
    layout = Layout(small_screen, targets)
    canvas = painted(small_screen, targets)
    for _ in 0..20 {
      touch = Touch(rng.between(-1, 24), rng.between(-1, 24), rng.between(0, 8))
      offset = Offset { x: rng.between(-3, 3), y: rng.between(-3, 3) }
      min_size = rng.between(0, 24)
      (rule, expected) = model(targets, canvas, touch, offset, min_size)
      expect first_try(layout, touch, offset, min_size) == expected
      uses.increment(rule)
    }
  }

  for rule in Rule.all { expect uses[rule] > 200 }
}
