const icon = Rect(90, 90, 21, 21)

fn after(touches: Int, touch: Touch, extent: Rect, start: Offset = Offset {}) -> Offset {
  var habit = Habit(start)
  for _ in 0..touches { learn(edit habit, touch, [extent], 44) }
  habit.offset()
}

test "one touch moves the offset a little, and many move it all the way" {
  expect after(1, Touch(96, 108, 20), icon) == Offset { x: -1, y: 2 }
  expect after(100, Touch(96, 108, 20), icon) == Offset { x: -4, y: 8 }
}

test "a settled habit follows a change of grip" {
  var habit = Habit()
  for _ in 0..1000 { learn(edit habit, Touch(106, 100, 20), [icon], 44) }
  for _ in 0..120 { learn(edit habit, Touch(94, 100, 20), [icon], 44) }
  expect habit.offset() == Offset { x: -6 }
}

test "a wide link teaches only the vertical offset, and a large card teaches nothing" {
  start = Offset { x: 3, y: 3 }
  expect after(100, Touch(110, 108, 20), Rect(0, 90, 200, 21), start) == Offset { x: 3, y: 8 }
  expect after(100, Touch(110, 108, 20), Rect(0, 0, 200, 200), start) == start
}

test "a distant touch teaches nothing, and nor does a hidden target" {
  expect after(100, Touch(108, 300, 20), icon) == Offset {}
  expect after(100, Touch(108, 108, 20), Rect(100, 100, 0, 0)) == Offset {}
}

test "a touch that's far from each part teaches nothing, even if it's between them" {
  var habit = Habit()
  learn(edit habit, Touch(200, 117, 20), [Rect(0, 100, 10, 18), Rect(390, 100, 10, 18)], 44)
  expect habit.offset() == Offset {}
}

test "several parts teach along an axis where they all have the same middle" {
  (parts, offset) = each(
    ([Rect(90, 90, 7, 21), Rect(104, 95, 7, 11)], Offset { y: 2 }),
    ([Rect(90, 90, 21, 7), Rect(95, 104, 11, 7)], Offset { x: -1 }),
    ([Rect(90, 97, 21, 7), Rect(97, 90, 7, 21)], Offset { x: -1, y: 2 }),
  )
  var habit = Habit()
  learn(edit habit, Touch(96, 108, 20), parts, 44)
  expect habit.offset() == offset
}

test "a touch teaches if it's within min_size of the middle, and of the target" {
  expect after(1, Touch(144, 100, 20), icon) == Offset { x: 11 }
  expect after(1, Touch(56, 100, 20), icon) == Offset { x: -11 }
  expect after(1, Touch(each(55, 145), 108, 20), icon) == Offset { y: 2 }
  expect after(1, Touch(154, 108, 0), icon) == Offset { y: 2 }
  expect after(1, Touch(155, 108, 99), icon) == Offset {}
}
