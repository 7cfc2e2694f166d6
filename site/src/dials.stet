// The four numbers of a run that can be adjusted, and the values that each may take.
import ./night { Stepped }
import ./numbers { read_number }
import ./run { Run, max_hold, max_peak, max_ramp, min_peak }

pub table Dial | label: Str | least: Int | most: Int    | step: Int {
  start        | "Start"    | 0          | night.length | night.step
  ramp         | "Ramp"     | night.step | max_ramp     | night.step
  peak         | "Peak"     | min_peak   | max_peak     | 10
  hold         | "Hold"     | 0          | max_hold     | night.step
}

pub fn Dial.read(self, run: Run) -> Int {
  match self {
    :start => run.start
    :ramp => run.ramp
    :peak => run.peak
    :hold => run.hold
  }
}

// The part of the night that a run has to stay within.
pub data Leeway { from: Stepped, to: Stepped }

pub fn Leeway.holds(self, run: Run) -> Bool { @from <= run.start and run.end() <= @to }

// The run with this dial as near to `wanted` as it can go within its leeway.
pub fn Dial.turn(self, run: Run, wanted: Int, leeway: Leeway) -> Run {
  require leeway.holds(run)
  claim never panics
  claim every other: Dial { other == self or other.read(result) == other.read(run) }
  claim result.name == run.name and result.target == run.target
  claim result.waits_for == run.waits_for and leeway.holds(result)
  claim if @allows(run, wanted, leeway) { @read(result) == wanted }

  // Otherwise it stops at the closest value that's allowed, and never jumps elsewhere.
  claim @allows(run, @read(result), leeway)
  claim every value: Int {
    if @allows(run, value, leeway) { (@read(result) - wanted).abs() <= (value - wanted).abs() }
  }

  value = nearest_multiple(wanted.clamp(@least, @most), @step)
  spare_steps = (leeway.to - run.end()) / night.step
  match self {
    :start => run.starting_at(value.clamp(leeway.from, leeway.to - run.duration()))
    :ramp => Run { ..run, ramp: min(value, run.ramp + spare_steps / 2 * night.step) }
    :peak => Run { ..run, peak: value }
    :hold => Run { ..run, hold: min(value, run.hold + spare_steps * night.step) }
  }
}

// The step that's closest to a typed number. Rounding it twice would take a peak of 14.6 to 20.
pub fn Dial.wanted_by(self, typed: Str) -> Int? {
  number = try read_number(typed)
  ((number / F64(@step)).round() * F64(@step)).to_int_clamped(@least, @most)
}

spec fn Dial.allows(self, run: Run, value: Int, leeway: Leeway) -> Bool {
  start = if self == :start { value } else { run.start }
  end = match self {
    :start => value + 2 * run.ramp + run.hold
    :ramp => run.start + 2 * value + run.hold
    :peak => run.start + 2 * run.ramp + run.hold
    :hold => run.start + 2 * run.ramp + value
  }

  @least <= value <= @most and value % @step == 0 and leeway.from <= start and end <= leeway.to
}

fn nearest_multiple(value: Int, step: Int) -> Int { (value + step / 2) / step * step }
