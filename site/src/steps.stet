// The proof that within a step, traffic is a blend of what it is at the step's two ends. That's
// because runs only turn at steps, and it's why most minutes needn't be looked at.
import ./night { step }
import ./load { total_at }
import ./run { Run, ticks_climbed, traffic_at }
import ./services { Service }

// `past` is how many minutes of the step at `at` have gone by.
pub proof fn total_blends(runs: [Run], service: Service, at: Int, past: Int) {
  require 0 <= past <= step
  claim step * total_at(runs, service, at * step + past, 1)
    == (step - past) * total_at(runs, service, at * step, 1)
      + past * total_at(runs, service, (at + 1) * step, 1)

  if runs.last() is some(run) {
    total_blends(runs[..runs.size - 1], service, at, past)
    traffic_blends(run, service, at, past)
  }
}

pub proof fn traffic_blends(run: Run, service: Service, at: Int, past: Int) {
  require 0 <= past <= step
  claim step * traffic_at(run, service, at * step + past, 1)
    == (step - past) * traffic_at(run, service, at * step, 1)
      + past * traffic_at(run, service, (at + 1) * step, 1)

  climb_blends(run, at, past)
}

proof fn climb_blends(run: Run, at: Int, past: Int) {
  require 0 <= past <= step
  claim step * ticks_climbed(run, at * step + past, 1)
    == (step - past) * ticks_climbed(run, at * step, 1)
      + past * ticks_climbed(run, (at + 1) * step, 1)
}
