// A run may wait for another, and then never starts before that one ends.
import ./load { Runs }
import ./run { Run }

// There are no chains, which also stops a run from waiting for itself.
pub fn are_waits_kept(runs: Runs) -> Bool {
  runs.all(run => {
    first = run.waits_for else return true
    first < runs.size and runs[first].waits_for is none and runs[first].end() <= run.start
  })
}

// A run as it is once the one at `removed` has gone, and those below that have moved up the list.
pub fn after_removal(run: Run, removed: Size) -> Run {
  first = run.waits_for else return run
  if first < removed { return run }

  Run { ..run, waits_for: if first == removed { none } else { first - 1 } }
}
