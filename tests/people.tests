// A simulated person with a shaky finger, for the tests that measure how much the package helps.
import random
import touchtargets { Offset, Rect, Touch }

// `shake` is the standard deviation of where they land along each axis.
pub data Person { shake: F64, offset: Offset = Offset {}, has_stylus: Bool = false }

// They aim at the middle of the box, and always land on the phone.
pub fn Person.tap_at(self, edit rng: random.Rng, box: Rect) -> Touch {
  x = F64(box.left + box.right - 1) / 2.0 + F64(@offset.x) + @shake * rng.normal()
  y = F64(box.top + box.bottom - 1) / 2.0 + F64(@offset.y) + @shake * rng.normal()
  radius = if @has_stylus { 1 } else { rng.between(10, 22) }
  Touch(x.round().to_int_clamped(0, 399), y.round().to_int_clamped(0, 799), radius)
}

pub fn percent(count: Int, total: Int) -> Int { (100 * count + total / 2) / total }
