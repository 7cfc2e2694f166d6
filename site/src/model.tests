// A slow, plain model for the tests to compare with, and ways to generate systems and busy nights.
// The model follows each call one by one, in exact fractions, and shares no sums with the real
// code.
import ./calls { Call, ServiceId }
import ./load { Runs, max_runs }
import ./night
import ./run { Run }
import ./system { Entry, System }

// Any values at all make a valid run.
pub data Seed { target: u8, start: u8, ramp: u8, peak: u8, hold: u8 }

pub fn Seed.run(self, system: System) -> Run {
  ramp = 5 + 5 * (Int(@ramp) % 12)
  hold = 5 * (Int(@hold) % 49)
  start = min(5 * (Int(@start) % 96), night.length - 2 * ramp - hold)
  target = system.entries[Int(@target) % system.entries.size].id
  Run { name: "A run", target, start, ramp, peak: 300 + Int(@peak) * 97 % 1201, hold }
}

pub fn runs_from(seeds: [Seed], system: System) -> Runs {
  seeds[..min(seeds.size, max_runs)].map(seed => seed.run(system))
}

// Any values at all make a valid system, since a call that would break a rule is left out.
pub data SystemSeed { size: u8, ceilings: [u16; 12], calls: [(u8, u8, u16); 40] }

pub fn SystemSeed.system(self) -> System {
  size = 12 - Int(@size) % 12
  entries = List.filled_by(size, i => Entry {
    id: id_at(i),
    name: "Service {i}{" of many".repeat(i % 3)}",
    ceiling: 1 + (900 + Int(@ceilings[i]) * 97) % 4000,
  })

  var system = System.of(entries, []) else panic("the ids differ")
  for i, (caller, callee, percent) in @calls {
    call = Call {
      caller: id_at((Int(caller) + i / 3) % size),
      callee: id_at((Int(callee) + i) % size),
      percent: 1 + (60 + Int(percent) * 37) % 500,
    }

    if system.calls.size < 24 {
      system = System.of(entries, system.calls + [call]) else continue
    }
  }

  system
}

// Ids aren't in order once services have been removed.
fn id_at(position: Int) -> ServiceId { (5 * position + 3) % 12 }

// One request a second. It's 12! times 300 for the ramps' seconds, and 100 for each of four calls.
const one: i128 = 479_001_600 * 300 * 100_000_000

fn divide_exactly(amount: i128, by: Int) -> i128 {
  if amount % by != 0 { panic("the model would have to round") }
  amount / by
}

fn sent(run: Run, second: Int) -> i128 {
  ramp = 60 * run.ramp
  elapsed = second - 60 * run.start
  rise = elapsed.clamp(0, ramp)
  fall = (elapsed - ramp - 60 * run.hold).clamp(0, ramp)
  if rise == fall { 0 } else { divide_exactly(one * run.peak * (rise - fall), ramp) }
}

// What a service receives, at every 20 seconds of the night.
fn received(runs: [Run], system: System, service: ServiceId) -> List<i128> {
  aimed = runs.filter(run => run.target == service)
  var amounts = List.filled_by(3 * night.length + 1, i => aimed.sum(run => sent(run, 20 * i)))
  for call in system.calls {
    if call.callee != service { continue }
    for i, amount in received(runs, system, call.caller) {
      if amount > 0 { amounts[i] += divide_exactly(amount * call.percent, 100) }
    }
  }

  amounts
}

// Whether a service passes its ceiling, in each minute of the night.
pub fn minutes_over(runs: [Run], system: System, service: Entry) -> List<Bool> {
  (amounts, ceiling) = (received(runs, system, service.id), one * service.ceiling)
  List.filled_by(
    night.length,
    minute => amounts[3 * minute..3 * minute + 4].any(it => it > ceiling),
  )
}

// The runs once one has been given a new start or hold, a step at a time until something stops it.
pub fn slid(before: Runs, index: Size, start: Int, hold: Int) -> Runs {
  var runs = copy before
  loop {
    run = copy runs[index]
    next_start = run.start + (start - run.start).clamp(-5, 5)
    next_hold = run.hold + (hold - run.hold).clamp(-5, 5)
    end = next_start + 2 * run.ramp + next_hold
    if (next_start, next_hold) == (run.start, run.hold) or end > night.length { return runs }
    if run.waits_for is some(first) and next_start < runs[first].end() { return runs }

    var next = copy runs
    next[index] = Run { ..run, start: next_start, hold: next_hold }
    for edit other in next {
      if other.waits_for != index or other.start >= end { continue }
      if other.end() == night.length { return runs }
      other.start += 5
    }

    runs = next
  }
}

// The runs that are left, in their new order, each waiting for the run of the same name as before.
pub fn rearranged(before: Runs, left: Runs) -> Runs {
  left.map(run => {
    first = run.waits_for else return run
    Run { ..run, waits_for: left.find_where(other => other.name == before[first].name) }
  })
}

// The runs that one could wait for, with no run both waiting and waited for.
pub fn offered(runs: Runs, index: Size) -> List<Size> {
  List.filled_by(runs.size, first => Size(first)).filter(first => {
    var tried = copy runs
    tried[index].waits_for = first
    every i, run in tried {
      run.waits_for is none or not tried.any(other => other.waits_for == i)
    }
  })
}
