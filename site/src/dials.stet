// The four numbers of a run that can be adjusted, and the values that each may take.
import ./night
import ./numbers { read_number }
import ./run { Run, max_hold, max_peak, max_ramp, min_peak }

pub table Dial | label: Str | least: Int | most: Int    | step: Int {
  start        | "Start"    | 0          | night.length | night.step
  ramp         | "Ramp"     | night.step | max_ramp     | night.step
  peak         | "Peak"     | min_peak   | max_peak     | 10
  hold         | "Hold"     | 0          | max_hold     | night.step
}

pub fn Dial.read(self, run: Run) -> Int {
  match self {
    :start => run.start
    :ramp => run.ramp
    :peak => run.peak
    :hold => run.hold
  }
}

// The run with this dial as near to `wanted` as it can go, given that a run has to end by morning.
pub fn Dial.turn(self, run: Run, wanted: Int) -> Run {
  claim never panics
  claim every other: Dial { other == self or other.read(result) == other.read(run) }
  claim result.name == run.name and result.target == run.target
  claim if @allows(run, wanted) { @read(result) == wanted }

  // Otherwise it stops at the closest value that's allowed, and never jumps elsewhere.
  claim @allows(run, @read(result))
  claim every value: Int {
    if @allows(run, value) { (@read(result) - wanted).abs() <= (value - wanted).abs() }
  }

  value = nearest_multiple(wanted.clamp(@least, @most), @step)
  spare_steps = (night.length - run.end()) / night.step
  match self {
    :start => run.starting_at(min(value, run.latest_start()))
    :ramp => Run { ..run, ramp: min(value, run.ramp + spare_steps / 2 * night.step) }
    :peak => Run { ..run, peak: value }
    :hold => Run { ..run, hold: min(value, run.hold + spare_steps * night.step) }
  }
}

// The step that's closest to a typed number. Rounding it twice would take a peak of 14.6 to 20.
pub fn Dial.wanted_by(self, typed: Str) -> Int? {
  number = try read_number(typed)
  ((number / F64(@step)).round() * F64(@step)).to_int_clamped(@least, @most)
}

spec fn Dial.allows(self, run: Run, value: Int) -> Bool {
  end = match self {
    :start => value + 2 * run.ramp + run.hold
    :ramp => run.start + 2 * value + run.hold
    :peak => run.start + 2 * run.ramp + run.hold
    :hold => run.start + 2 * run.ramp + value
  }

  @least <= value <= @most and value % @step == 0 and end <= night.length
}

fn nearest_multiple(value: Int, step: Int) -> Int { (value + step / 2) / step * step }
