// A slow, plain model for the tests to compare with, and a way to generate busy nights. The model
// follows each call one by one, in floating point, and shares only the tables with the real code.
import ./calls { Call, ServiceId }
import ./system { Entry, System }
import ./load { Runs, max_runs }
import ./night
import ./run { Run }
import ./services { Service, percent_passed }

// Any values at all make a valid run.
pub data Seed { target: Service, start: u8, ramp: u8, peak: u8, hold: u8 }

pub fn Seed.run(self) -> Run {
  ramp = 5 + 5 * (Int(@ramp) % 12)
  hold = 5 * (Int(@hold) % 49)
  start = min(5 * (Int(@start) % 96), night.length - 2 * ramp - hold)
  Run { name: "A run", target: @target, start, ramp, peak: 300 + Int(@peak) * 97 % 1201, hold }
}

pub fn runs_from(seeds: [Seed]) -> Runs {
  seeds[..min(seeds.size, max_runs)].map(seed => seed.run())
}

// Any values at all make a valid system, since a call that would break a rule is left out.
pub data SystemSeed { size: u8, ceilings: [u16; 12], calls: [(u8, u8, u16); 40] }

pub fn SystemSeed.system(self) -> System {
  size = 12 - Int(@size) % 12
  entries = List.filled_by(size, i => Entry {
    id: id_at(i),
    name: "Service {i}{" of many".repeat(i % 3)}",
    ceiling: 1 + (900 + Int(@ceilings[i]) * 97) % 4000,
  })

  var system = System.of(entries, []) else panic("the ids differ")
  for i, (caller, callee, percent) in @calls {
    call = Call {
      caller: id_at((Int(caller) + i / 3) % size),
      callee: id_at((Int(callee) + i) % size),
      percent: 1 + (60 + Int(percent) * 37) % 500,
    }
    if system.calls.size < 24 { system = System.of(entries, system.calls + [call]) else continue }
  }

  system
}

// Ids aren't in order once services have been removed.
fn id_at(position: Int) -> ServiceId { (5 * position + 3) % 12 }

fn sent(run: Run, second: Int) -> F64 {
  ramp = F64(60 * run.ramp)
  elapsed = F64(second - 60 * run.start)
  rise = (elapsed / ramp).clamp(0.0, 1.0)
  fall = ((elapsed - ramp - F64(60 * run.hold)) / ramp).clamp(0.0, 1.0)
  F64(run.peak) * (rise - fall)
}

// The requests a second that `service` gets from a run, this many seconds into the night.
pub fn received(run: Run, service: Service, second: Int) -> F64 {
  var requests = if service == run.target { sent(run, second) } else { 0.0 }
  for caller in Service.all {
    percent = percent_passed(caller, service)
    if percent > 0 {
      requests += received(run, caller, second) * F64(percent) / 100.0
    }
  }

  requests
}

// Looks every 20 seconds. The margin is above the floats' error, and below one unit of traffic.
pub fn passes_ceiling(runs: [Run], service: Service, minute: Int) -> Bool {
  [0, 20, 40, 60].any(second => {
    var requests = 0.0
    for run in runs { requests += received(run, service, 60 * minute + second) }
    requests > F64(service.ceiling) + 1e-10
  })
}
