import ./target { Kind }

fn naming(host: Int?, layer: Int = 0, kind: Kind = :ordinary) -> Target {
  Target { boxes: [], layer, kind, host }
}

test "a target is a guest of the one that it names, even if either is destructive" {
  host = naming(none, kind: each(:ordinary, :destructive))
  targets = [host, naming(0, kind: each(:ordinary, :destructive))]
  expect host_of(targets, 1) == 0 and host_of(targets, 0) is none
  expect is_guest_of(targets, 1, 0) and not is_guest_of(targets, 0, 1)
}

test "a name is ignored if its position isn't in the list" {
  host = each(-1, 2, Int.min_value(), Int.max_value())
  expect host_of([naming(none), naming(host)], 1) is none
}

test "a name is ignored if either target is inert" {
  expect host_of([naming(none, kind: :inert), naming(0)], 1) is none
  expect host_of([naming(none), naming(0, kind: :inert)], 1) is none
}

test "a name is ignored unless the named target is behind, which a later one may be" {
  expect host_of([naming(0)], 0) is none
  expect host_of([naming(1), naming(none)], 0) is none
  expect host_of([naming(none, layer: 1), naming(0)], 1) is none
  expect host_of([naming(1, layer: 1), naming(none)], 0) == 1
}

test "a guest's own guests are guests too, and its neighbors aren't" {
  targets = [naming(none), naming(0), naming(0), naming(1), naming(3)]
  expect [0, 1, 2, 3, 4].filter(host => is_guest_of(targets, 4, host)) == [0, 1, 3]
  expect [0, 1, 2, 3, 4].filter(guest => is_guest_of(targets, guest, 1)) == [3, 4]
}

test "an ignored name breaks a chain, and a circle" {
  expect not is_guest_of([naming(none), naming(0, kind: :inert), naming(1)], 2, 0)

  circle = [naming(2), naming(0), naming(1)]
  expect is_guest_of(circle, 2, 0) and not is_guest_of(circle, 0, 2)
  expect not is_guest_of(circle, 1, 1)
}
