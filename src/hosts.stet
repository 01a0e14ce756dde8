// Works out which targets sit on which. A target is a guest of the host that it names, and of that
// one's hosts too.

import ./layout { is_in_front }
import ./target { Target, is_over }

// Returns the host that a target names, or none if that name is ignored.
pub fn host_of(targets: [Target], guest: Size) -> Size? {
  proved require guest < targets.size
  claim result == if has_host(targets, guest) { targets[guest].host } else { none }

  host = try Size.of(try targets[guest].host)
  if host >= targets.size or not is_in_front(targets, guest, host) { return none }
  if targets[guest].kind is :inert or targets[host].kind is :inert { none } else { host }
}

// Each host is behind its guests, so the search stops once it has passed the one that it's after.
pub fn is_guest_of(targets: [Target], guest: Size, host: Size) -> Bool {
  proved require guest < targets.size, host < targets.size
  claim result == sits_on(targets, guest, host)

  var at = guest
  while is_in_front(targets, at, host) {
    decreases (targets[at].layer - targets[host].layer, at)

    at = host_of(targets, at) else return false
    if at == host { return true }
  }

  false
}

// Whether the target gives a name that isn't ignored.
pub spec fn has_host(targets: [Target], guest: Int) -> Bool {
  0 <= guest < targets.size
    and targets[guest].host is some(host)
    and is_over(targets, guest, host)
    and targets[guest].kind is not :inert
    and targets[host].kind is not :inert
}

// Whether a chain of such names leads from the guest to the host.
pub spec fn sits_on(targets: [Target], guest: Int, host: Int) -> Bool {
  claim if result {
    has_host(targets, guest) and is_over(targets, guest, host) and targets[host].kind is not :inert
  }

  decreases (height_of(targets, guest), max(guest, 0))

  has_host(targets, guest)
    and targets[guest].host is some(named)
    and (named == host or sits_on(targets, named, host))
}

// How far above the lowest possible layer a target is, which shows that every chain ends.
spec fn height_of(targets: [Target], index: Int) -> Int {
  if 0 <= index < targets.size { targets[index].layer - Int.min_value() } else { 0 }
}
