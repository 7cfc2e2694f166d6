// A run may wait for another, and then never starts before that one ends.
import ./dials { Leeway }
import ./load { Runs }
import ./night { Stepped }
import ./run { Run }

pub fn are_waits_kept(runs: Runs) -> Bool { runs.all(run => is_wait_kept(run, runs)) }

// There are no chains, which also stops a run from waiting for itself.
pub fn is_wait_kept(run: Run, runs: Runs) -> Bool {
  first = run.waits_for else return true
  first < runs.size and runs[first].waits_for is none and runs[first].end() <= run.start
}

// The run would pass morning if it started at the other's end.
pub data TooLate { run: Run, first: Run }

// Whether the run at `index` may be offered the one at `first`, which it may unless that would make
// some run both wait and be waited for.
pub fn may_wait_for(runs: Runs, index: Size, first: Size) -> Bool {
  first < runs.size
    and first != index
    and runs[first].waits_for is none
    and not runs.any(run => run.waits_for == index)
}

// A run can't start until the one that it waits for ends, and has to leave time before morning for
// each that waits for it.
pub fn leeway_of(runs: Runs, index: Size) -> Leeway {
  require index < runs.size and are_waits_kept(runs)
  claim result.holds(runs[index])
  claim result.from == if runs[index].waits_for is some(first) { runs[first].end() } else { 0 }
  claim every end: Stepped {
    (end <= result.to) == every run in runs {
      if run.waits_for == index { end + run.duration() <= night.length }
    }
  }

  waiting = runs.filter(run => run.waits_for == index)
  Leeway {
    from: if runs[index].waits_for is some(first) { runs[first].end() } else { 0 },
    to: waiting.map(run => run.latest_start()).min() else night.length,
  }
}

// The runs with `changed` in place of the one at `index`, and those that wait for it pushed.
pub fn with_pushes(runs: Runs, index: Size, changed: Run) -> Runs {
  require index < runs.size and are_waits_kept(runs)
  require leeway_of(runs, index).holds(changed) and changed.waits_for == runs[index].waits_for
  claim are_waits_kept(result) and result.size == runs.size and result[index] == changed
  claim differ_only_by_pushes(result, runs, index) and are_pushed_just_enough(result, runs, index)

  List.filled_by(runs.size, i => {
    if i == index { return changed }
    if runs[i].waits_for != index { return runs[i] }

    runs[i].starting_at(max(runs[i].start, changed.end()))
  })
}

// Apart from the run at `index`, all that differs is the starts of those that wait for it.
pub spec fn differ_only_by_pushes(runs: Runs, before: Runs, index: Size) -> Bool {
  runs.size == before.size and every other in 0..runs.size {
    other == index
      or (Run { ..runs[other], start: 0 } == Run { ..before[other], start: 0 }
        and (runs[other].start == before[other].start or before[other].waits_for == index))
  }
}

pub spec fn are_pushed_just_enough(runs: Runs, before: Runs, index: Size) -> Bool {
  index < runs.size and runs.size == before.size and every other, run in before {
    if other != index and run.waits_for == index {
      runs[other].start == max(run.start, runs[index].end())
    }
  }
}

// Whether the run at `index` could start here with no wait stopping it, and push no other.
pub fn is_in_order(runs: Runs, index: Size, start: Stepped) -> Bool {
  require index < runs.size

  (first, end) = (runs[index].waits_for, start + runs[index].duration())
  every other, run in runs {
    other == index
      or ((first != other or run.end() <= start) and (run.waits_for != index or end <= run.start))
  }
}

// A run as it is once the one at `removed` has gone, and those below that have moved up the list.
pub fn after_removal(run: Run, removed: Size) -> Run {
  first = run.waits_for else return run
  if first < removed { return run }

  Run { ..run, waits_for: if first == removed { none } else { first - 1 } }
}
