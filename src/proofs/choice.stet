// Shows that the best candidate stays the best when others are left out.

part of choice

// Leaving out other candidates doesn't change which is best, even in a tie, as the sort is stable.
pub proof fn best_stays_best(all: [Candidate], is_kept: fn(Candidate) -> Bool) {
  claim if not all.is_empty() and is_kept(best_of(all)) {
    not all.filter(is_kept).is_empty() and identical(best_of(all.filter(is_kept)), best_of(all))
  }

  if all.is_empty() or not is_kept(best_of(all)) { return }
  best_is_first(all)
  prove every at in 0..all.size {
    if is_first_best(all, at) { identical(best_of(all.filter(is_kept)), best_of(all)) }
  } by {
    spec kept = all.filter(is_kept)
    best_is_first(kept)
  }
}

proof fn best_is_first(all: [Candidate]) {
  require not all.is_empty()
  claim any at in 0..all.size { is_first_best(all, at) and identical(all[at], best_of(all)) }
  claim every at in 0..all.size {
    if is_first_best(all, at) { identical(all[at], best_of(all)) }
  }

  spec best = best_of(all)
  prove every candidate in all { best.score >= candidate.score }
}

spec fn is_first_best(all: [Candidate], at: Int) -> Bool {
  0 <= at < all.size and every other in 0..all.size {
    if other < at { all[at].score > all[other].score } else { all[at].score >= all[other].score }
  }
}
