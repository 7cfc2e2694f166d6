// The times at which a run could start without being in any clash.
import ./load { Runs, limit, spare_by_step, total }
import ./night { Stepped }
import ./run { Run, Traffic }
import ./services { Service, Services }

// Every start at which the run at `index` would fit, in order. drops.stet proves that these agree
// with the clashes that are marked after a drop.
pub fn fitting_starts(runs: Runs, services: Services, index: Size) -> List<Stepped> {
  require index < runs.size
  claim every start: Stepped { result.has(start) == fits(runs, services, index, start) }
  claim every i in 1..result.size { result[i - 1] < result[i] }
  claim never panics

  Headroom(runs, services).fitting_starts(index)
}

// What the runs leave of each ceiling. It's worked out once, and serves for every run and start.
pub type Headroom {
  pub readonly runs: Runs,
  pub readonly services: Services,
  spare: List<List<i128>>,
}
  claim @spare.size == @services.size
  claim every i, service in @services { @spare[i] == spare_by_step(@runs, service) }

pub fn Headroom.new(runs: Runs, services: Services) -> Headroom {
  claim result.runs == runs and result.services == services

  Headroom { runs, services, spare: services.map(service => spare_by_step(runs, service)) }
}

// The fitting start that's closest to the run's own, or the earlier of two that are as close.
pub fn Headroom.nearest_fit(self, index: Size) -> Stepped? {
  require index < @runs.size

  @fitting_starts(index).min_by(start => (start - @runs[index].start).abs())
}

fn Headroom.fitting_starts(self, index: Size) -> List<Stepped> {
  require index < @runs.size
  claim every start: Stepped { result.has(start) == fits(@runs, @services, index, start) }
  claim every i in 1..result.size { result[i - 1] < result[i] }

  run = @runs[index]
  slopes = @services.map(service => run.slope(service))
  allowed = List.filled_by(night.steps + 1, at => @climb_allowed(index, slopes, at))
  var starts = List<Stepped>()
  for steps in 0..run.latest_start() / night.step + 1 {
    invariant every start: Stepped {
      starts.has(start) == (start < steps * night.step and fits(@runs, @services, index, start))
    }

    invariant every i in 1..starts.size { starts[i - 1] < starts[i] }

    moved = run.starting_at(steps * night.step)
    if stays_within(moved, allowed) { starts.push(moved.start) }
  }

  starts
}

// How far up its ramp a run could be at a step, with every service that it reaches in its ceiling.
// It's negative if the other runs pass one of those ceilings by themselves.
fn Headroom.climb_allowed(self, index: Size, slopes: [Traffic], at: Size) -> i128 {
  run = @runs[index]
  climbed = run.climbed(at * night.step)
  var allowed = i128(run.ramp)
  for i, slope in slopes {
    if slope > 0 {
      allowed = min(allowed, climbed + @spare[i][at].floor_div(slope))
    }
  }

  allowed
}

fn stays_within(run: Run, allowed: [i128]) -> Bool {
  require allowed.size == night.steps + 1

  every at in run.start / night.step..=run.end() / night.step {
    run.climbed(at * night.step) <= allowed[at]
  }
}

// How much of a service's ceiling the other runs leave, as a minute begins.
pub spec fn room_at(runs: Runs, index: Size, service: Service, minute: Int) -> Int {
  require index < runs.size

  others = total(runs, service, minute) - runs[index].traffic(service, minute)
  limit(service) - others
}

pub spec fn fits(runs: Runs, services: Services, index: Size, start: Stepped) -> Bool {
  require index < runs.size

  start <= runs[index].latest_start() and every service in services {
    fits_on(runs, index, runs[index].starting_at(start), service)
  }
}

// It fits, and no start that fits is closer to the run's own, or as close and earlier.
pub spec fn is_nearest_fit(runs: Runs, services: Services, index: Size, start: Stepped) -> Bool {
  require index < runs.size

  own = runs[index].start
  fits(runs, services, index, start) and every other: Stepped {
    if fits(runs, services, index, other) {
      (start - own).abs() < (other - own).abs()
        or ((start - own).abs() == (other - own).abs() and start <= other)
    }
  }
}

pub spec fn fits_on(runs: Runs, index: Size, moved: Run, service: Service) -> Bool {
  require index < runs.size

  if moved.reaches(service) {
    every minute in moved.start..=moved.end() {
      moved.traffic(service, minute) <= room_at(runs, index, service, minute)
    }
  }
}
