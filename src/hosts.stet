// Works out which targets sit on which. A target is a guest of the host that it names, and of that
// one's hosts too.

import ./layout { is_in_front }
import ./target { Target }

// Returns the host that a target names, or none if that name is ignored.
pub fn host_of(targets: [Target], guest: Size) -> Size? {
  proved require guest < targets.size

  host = try Size.of(try targets[guest].host)
  if host >= targets.size or not is_in_front(targets, guest, host) { return none }
  if targets[guest].kind is :inert or targets[host].kind is :inert { none } else { host }
}

// Each host is behind its guests, so the search stops once it has passed the one that it's after.
pub fn is_guest_of(targets: [Target], guest: Size, host: Size) -> Bool {
  proved require guest < targets.size, host < targets.size

  var at = guest
  while is_in_front(targets, at, host) {
    at = host_of(targets, at) else return false
    if at == host { return true }
  }

  false
}
