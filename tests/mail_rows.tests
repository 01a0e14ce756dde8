// A simulated person with a shaky finger works a list of mail, with hosts named and without. Each
// row has a star and a bin. README.md gives some of these figures, so change it along with them.
import random
import touchtargets { Rect, Screen, Target }
import ./helpers { phone }
import ./people { Person, percent }

const taps = 2000
const rows = 10

// A row's targets come in this order.
type Control = row | star | bin

data Tally { right: Int = 0, magnified: Int = 0, wrongly_deleted: Int = 0 }

fn inbox(has_hosts: Bool) -> List<Target> {
  var targets = List<Target>()
  for i in 0..rows {
    top = 100 + 52 * i
    host: Int? = if has_hosts { targets.size } else { none }
    targets.push(Target { boxes: [Rect(0, top, 400, 52)] })
    targets.push(Target { boxes: [Rect(322, top + 18, 16, 16)], host })
    targets.push(Target { boxes: [Rect(354, top + 18, 16, 16)], kind: :destructive, host })
  }

  targets
}

// To open a row, they pick any spot along it that's left of the star.
fn spot_for(edit rng: random.Rng, control: Control, box: Rect) -> Rect {
  if control is :row { Rect(rng.below(322), box.top, 1, 52) } else { box }
}

fn use_inbox(control: Control, has_hosts: Bool, has_stylus: Bool = false) -> Tally {
  person = Person { shake: 8.0, has_stylus }
  targets = inbox(has_hosts)
  screen = Screen(phone, targets)

  // Second tries have numbers of their own, so that the first ones are the same in every run.
  var rng = random.new(1), retry_rng = random.new(2), tally = Tally {}
  for _ in 0..taps {
    meant = 3 * rng.below(rows) + Int(control)
    spot = spot_for(edit rng, control, targets[meant].boxes[0])
    hit = match screen.resolve(person.tap_at(edit rng, spot)) {
      :hit(hit) => hit
      :miss => continue
      :magnify(magnifier) => {
        tally.magnified += 1
        image = magnifier.to_view(spot)
        if image.is_empty() { continue }
        screen.retry(magnifier, person.tap_at(edit retry_rng, image)) else continue
      }
    }

    tally.right += Int(hit.target == meant)
    tally.wrongly_deleted += Int(hit.target != meant and targets[hit.target].kind is :destructive)
  }

  tally
}

// Returns how often the person gets the control, and how often they see a magnifier on the way.
fn percentages(control: Control, has_hosts: Bool) -> (Int, Int) {
  tally = use_inbox(control, has_hosts)
  expect tally.wrongly_deleted == 0
  (percent(tally.right, taps), percent(tally.magnified, taps))
}

test percentages {
  :star, false => (58, 26)
  :star, true  => (98, 5)
  :bin, false  => (58, 26)
  :bin, true   => (97, 65)
  :row, false  => (100, 0)
  :row, true   => (96, 0)
}

test "a stylus gains little, since it's nearly always wholly on one target" {
  expect percent(use_inbox(:star, has_hosts: false, has_stylus: true).right, taps) == 46
  expect percent(use_inbox(:star, has_hosts: true, has_stylus: true).right, taps) == 54
}
