// The times at which a run could start without being in any clash.
import ./load { Runs, limit, total }
import ./night { Stepped }
import ./run { Run }
import ./services { Service, Services }

// Every start at which the run at `index` would fit, in order. drops.stet proves that these agree
// with the clashes that are marked after a drop.
pub fn fitting_starts(runs: Runs, services: Services, index: Size) -> List<Stepped> {
  require index < runs.size
  claim every start: Stepped { result.has(start) == fits(runs, services, index, start) }
  claim every i in 1..result.size { result[i - 1] < result[i] }
  claim never panics

  run = runs[index]
  rooms = services.map(service => room_left(runs, index, service))
  var starts = List<Stepped>()
  for steps in 0..run.latest_start() / night.step + 1 {
    invariant every start: Stepped {
      starts.has(start) == (start < steps * night.step and fits(runs, services, index, start))
    }

    invariant every i in 1..starts.size { starts[i - 1] < starts[i] }

    moved = run.starting_at(steps * night.step)
    if (every i, service in services { stays_within(moved, service, rooms[i]) }) {
      starts.push(moved.start)
    }
  }

  starts
}

// How much of a service's ceiling the other runs leave, as each minute begins and as the night
// ends. It's worked out once, so that trying a start doesn't add up all the runs again.
fn room_left(runs: Runs, index: Size, service: Service) -> List<i128> {
  require index < runs.size
  claim result.size == night.length + 1
  claim every minute in 0..=night.length { result[minute] == room_at(runs, index, service, minute) }

  List.filled_by(night.length + 1, minute => room_at(runs, index, service, minute))
}

pub fn room_at(runs: Runs, index: Size, service: Service, minute: Int) -> i128 {
  require index < runs.size

  others = total(runs, service, minute) - runs[index].traffic(service, minute)
  limit(service) - others
}

fn stays_within(run: Run, service: Service, room: [i128]) -> Bool {
  require room.size == night.length + 1
  claim result
    == if run.reaches(service) {
      every minute in run.start..=run.end() { run.traffic(service, minute) <= room[minute] }
    }

  if not run.reaches(service) { return true }
  for minute in run.start..run.end() + 1 {
    if run.traffic(service, minute) > room[minute] { return false }
  }

  true
}

pub spec fn fits(runs: Runs, services: Services, index: Size, start: Stepped) -> Bool {
  require index < runs.size

  start <= runs[index].latest_start() and every service in services {
    fits_on(runs, index, runs[index].starting_at(start), service)
  }
}

// It fits, and no start that fits is closer to the run's own, or as close and earlier.
pub spec fn is_nearest_fit(runs: Runs, services: Services, index: Size, start: Stepped) -> Bool {
  require index < runs.size

  own = runs[index].start
  fits(runs, services, index, start) and every other: Stepped {
    if fits(runs, services, index, other) {
      (start - own).abs() < (other - own).abs()
        or ((start - own).abs() == (other - own).abs() and start <= other)
    }
  }
}

pub spec fn fits_on(runs: Runs, index: Size, moved: Run, service: Service) -> Bool {
  require index < runs.size

  if moved.reaches(service) {
    every minute in moved.start..=moved.end() {
      moved.traffic(service, minute) <= room_at(runs, index, service, minute)
    }
  }
}
