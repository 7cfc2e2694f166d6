// How a pointer's travel turns one of a run's dials.
import ./dials { Dial }
import ./night

// A lane is too short to set a peak at its own scale, so the peak moves more slowly than that.
const requests_per_pixel = 10.0

// A pointer's hold on the run at `index`. `x`, `y` and `value` are where the pointer and the dial
// were when the drag began.
pub data Grip {
  pointer: Int,
  index: Size,
  dial: Dial,
  value: Int,
  x: F64,
  y: F64,
  track_width: F64,
}

// The value that's asked for when the pointer has come to this point.
pub fn Grip.wanted_at(self, x: F64, y: F64) -> Int {
  change = match @dial {
    :start | :ramp | :hold => (x - @x) * F64(night.length) / @track_width
    :peak => (@y - y) * requests_per_pixel
  }

  (F64(@value) + change).round().to_int_clamped(@dial.least, @dial.most)
}
