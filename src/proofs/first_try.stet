// What the claims compare a first try with. No caller's touch runs this.

part of first_try

// What a first try would give if no hosts were named. It isn't a spec function, since the prover
// wouldn't then know that its calls return.
pub fn choice_ignoring_hosts(
  layout: Layout,
  touch: Touch,
  offset: Offset,
  min_size: Length,
) -> Choice {
  claim offers_only_what_shows(result, layout)
  claim offers_only_what_is_reached(result, touch, offset, layout, min_size)

  // It differs from the scores only in asking about a destructive winner that wasn't aimed at.
  spec scored = choose(layout, touch, offset, min_size)
  claim if scored is :sure(hit) and not is_deliberate(hit.target, touch, offset, layout) {
    result is :unsure(contenders) and contenders.size == 1 and contenders[0].target == hit.target
  } else {
    identical(result, scored)
  }

  // This lets the prover line its last step up with that of `first_try`.
  claim if is_in_doubt(touch, layout) {
    spec at = aim_of(touch, offset, layout.bounds)
    spec all = candidates(layout, touch, at, layout.target_at(at), min_size)
    identical(result, hit_or_ask(all, layout, at, layout.target_at(at)))
  }

  if not layout.bounds.has(touch.center) { return :nothing }
  aim = undo_offset(touch, offset, layout.bounds)
  if enclosed_hit(layout, touch, aim) is some(hit) { return :sure(hit) }
  under_aim = layout.target_at(aim)
  hit_or_ask(candidates(layout, touch, aim, under_aim, min_size), layout, aim, under_aim)
}
