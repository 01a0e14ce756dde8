// A simulated person with a shaky finger works a list of mail, with hosts named and without. Each
// row has a star and a bin. README.md gives these figures, so change it along with them.
import random
import touchtargets { Rect, Screen, Target, Touch }
import ./helpers { phone }

const taps = 2000
const rows = 10

// A row's targets come in this order.
type Control = row | star | bin

data Tally { right: Int = 0, magnified: Int = 0, wrongly_deleted: Int = 0 }

fn inbox(has_hosts: Bool) -> List<Target> {
  var targets = List<Target>()
  for i in 0..rows {
    top = 100 + 52 * i
    host: Int? = if has_hosts { targets.size } else { none }
    targets.push(Target { boxes: [Rect(0, top, 400, 52)] })
    targets.push(Target { boxes: [Rect(322, top + 18, 16, 16)], host })
    targets.push(Target { boxes: [Rect(354, top + 18, 16, 16)], kind: :destructive, host })
  }

  targets
}

// The person aims at the middle of the box, with a shake of 8 units and no habit.
fn tap_at(edit rng: random.Rng, box: Rect, is_stylus: Bool) -> Touch {
  x = F64(box.left + box.right - 1) / 2.0 + 8.0 * rng.normal()
  y = F64(box.top + box.bottom - 1) / 2.0 + 8.0 * rng.normal()
  radius = if is_stylus { 1 } else { rng.between(10, 22) }
  Touch(x.round().to_int_clamped(0, 399), y.round().to_int_clamped(0, 799), radius)
}

// To open a row, they pick any spot along it that's left of the star.
fn spot_for(edit rng: random.Rng, control: Control, box: Rect) -> Rect {
  if control is :row { Rect(rng.below(322), box.top, 1, 52) } else { box }
}

fn use_inbox(control: Control, has_hosts: Bool, is_stylus: Bool = false) -> Tally {
  targets = inbox(has_hosts)
  screen = Screen(phone, targets)

  // Second tries have numbers of their own, so that the first ones are the same in every run.
  var rng = random.new(1), retry_rng = random.new(2), tally = Tally {}
  for _ in 0..taps {
    meant = 3 * rng.below(rows) + Int(control)
    spot = spot_for(edit rng, control, targets[meant].boxes[0])
    hit = match screen.resolve(tap_at(edit rng, spot, is_stylus)) {
      :hit(hit) => hit
      :miss => continue
      :magnify(magnifier) => {
        tally.magnified += 1
        image = magnifier.to_view(spot)
        if image.is_empty() { continue }
        screen.retry(magnifier, tap_at(edit retry_rng, image, is_stylus)) else continue
      }
    }

    tally.right += Int(hit.target == meant)
    tally.wrongly_deleted += Int(hit.target != meant and targets[hit.target].kind is :destructive)
  }

  tally
}

fn percent(count: Int) -> Int { (100 * count + taps / 2) / taps }

// Returns how often the person gets the control, and how often they see a magnifier on the way.
fn percentages(control: Control, has_hosts: Bool) -> (Int, Int) {
  tally = use_inbox(control, has_hosts)
  expect tally.wrongly_deleted == 0
  (percent(tally.right), percent(tally.magnified))
}

test percentages {
  :star, false => (58, 26)
  :star, true  => (98, 5)
  :bin, false  => (58, 26)
  :bin, true   => (97, 65)
  :row, false  => (100, 0)
  :row, true   => (96, 0)
}

test "a stylus gains little, since it's nearly always wholly on one target" {
  expect percent(use_inbox(:star, has_hosts: false, is_stylus: true).right) == 46
  expect percent(use_inbox(:star, has_hosts: true, is_stylus: true).right) == 54
}
