import ./target { Target }
import ./touch { Offset, undo_offset }
import /tests/helpers { phone }

fn scored(targets: [Target], touch: Touch, offset: Offset = Offset {}) -> List<Candidate> {
  layout = Layout(phone, targets)
  aim = undo_offset(touch, offset, phone)
  candidates(layout, touch, aim, layout.target_at(aim), 0)
}

test "a finger that's squarely on a target gives it full marks, whatever its size" {
  half = each(0, 4, 50)
  box = Rect(100 - half, 100 - half, 2 * half + 1, 2 * half + 1)
  [candidate] = scored([Target { boxes: [box] }], Touch(100, 100, 20)) else panic("one candidate")
  expect candidate.score == full_coverage / remoteness(Point(100, 100), Touch(100, 100, 20))
  expect candidate.is_pressed and candidate.point == Point(100, 100)
  expect candidate.thickness == 2 * half + 1
}

test "a score falls as the finger moves away, until the target is out of reach" {
  targets = [Target { boxes: [Rect(0, 0, 100, 100)] }]
  scores = [70, 90, 100, 110, 119].map(x => scored(targets, Touch(x, 50, 20))[0].score)
  for i in 1..scores.size { expect scores[i - 1] > scores[i] > 0 }
  expect scored(targets, Touch(120, 50, 20)).is_empty()
}

test "a graze isn't a press, and nor is an aim with no contact" {
  targets = [Target { boxes: [Rect(0, 0, 100, 100)] }]
  expect not scored(targets, Touch(115, 50, 20))[0].is_pressed
  expect not scored(targets, Touch(106, 50, 5), Offset { x: 12 })[0].is_pressed
  expect scored(targets, Touch(104, 50, 5), Offset { x: 10 })[0].is_pressed
}

test "an inert target isn't a candidate, and nor is what it covers" {
  box = Rect(0, 0, 100, 100)
  targets = [Target { boxes: [box] }, Target { boxes: [box], kind: :inert }]
  expect scored(targets, Touch(99, 50, 20)).is_empty()
}

test "from a panel in front of a target, a press reaches it and a graze doesn't" {
  link = Target { boxes: [Rect(0, 0, 100, 100)] }
  panel = Target { boxes: [Rect(0, 50, 200, 200)], kind: :inert }
  expect scored([link, panel], Touch(50, 52, 20)).size == 1
  expect scored([link, panel], Touch(50, 62, 20)).is_empty()
  expect scored([panel, link], Touch(50, 112, 20)).size == 1
}
