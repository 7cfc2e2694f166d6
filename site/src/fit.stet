// The times at which a run could start without being in any clash, or upsetting a wait.
import ./load { Runs, limit, spare_by_step, total }
import ./night { Minute, Stepped }
import ./run { Run, Traffic }
import ./services { Service, Services }
import ./steps { total_blends, traffic_blends }
import ./waits { is_in_order }

// Every start at which the run at `index` would fit, in order. drops.stet proves that these agree
// with the clashes that are marked after a drop.
pub fn fitting_starts(runs: Runs, services: Services, index: Size) -> List<Stepped> {
  require index < runs.size
  claim every start: Stepped { result.has(start) == fits(runs, services, index, start) }
  claim every i in 1..result.size { result[i - 1] < result[i] }
  claim never panics

  Headroom(runs, services).fitting_starts(index)
}

// Whether the run at `index` would fit at some start, if there were no waits.
pub fn would_fit_without_waits(runs: Runs, services: Services, index: Size) -> Bool {
  require index < runs.size
  claim result == any start: Stepped { has_room_from(runs, services, index, start) }

  run = runs[index]
  allowed = Headroom(runs, services).climbs_allowed(index)
  for steps in 0..run.latest_start() / night.step + 1 {
    invariant every start: Stepped {
      if start < steps * night.step { not has_room_from(runs, services, index, start) }
    }

    moved = run.starting_at(steps * night.step)
    proof steps_settle_a_fit(runs, services, index, moved.start, allowed)
    if stays_within(moved, allowed) { return true }
  }

  false
}

// What the runs leave of each ceiling. It's worked out once, and serves for every run and start.
pub type Headroom {
  pub readonly runs: Runs,
  pub readonly services: Services,
  spare: List<List<i128>>,
}
  claim @spare.size == @services.size
  claim every i, service in @services { @spare[i] == spare_by_step(@runs, service) }

pub fn Headroom.new(runs: Runs, services: Services) -> Headroom {
  claim result.runs == runs and result.services == services

  Headroom { runs, services, spare: services.map(service => spare_by_step(runs, service)) }
}

// The fitting start that's closest to the run's own, or the earlier of two that are as close.
pub fn Headroom.nearest_fit(self, index: Size) -> Stepped? {
  require index < @runs.size
  claim (result is none) == every start: Stepped { not fits(@runs, @services, index, start) }
  claim if result is some(start) { is_nearest_fit(@runs, @services, index, start) }

  @fitting_starts(index).min_by(start => (start - @runs[index].start).abs())
}

fn Headroom.fitting_starts(self, index: Size) -> List<Stepped> {
  require index < @runs.size
  claim every start: Stepped { result.has(start) == fits(@runs, @services, index, start) }
  claim every i in 1..result.size { result[i - 1] < result[i] }

  run = @runs[index]
  allowed = @climbs_allowed(index)
  var starts = List<Stepped>()
  for steps in 0..run.latest_start() / night.step + 1 {
    invariant every start: Stepped {
      starts.has(start) == (start < steps * night.step and fits(@runs, @services, index, start))
    }

    moved = run.starting_at(steps * night.step)
    proof steps_settle_a_fit(@runs, @services, index, moved.start, allowed)
    if stays_within(moved, allowed) and is_in_order(@runs, index, moved.start) {
      starts.push(moved.start)
    }
  }

  starts
}

// How far up its ramp a run could be at each step, and take no service past its ceiling. It's
// negative where the other runs pass the ceiling of a service that it reaches.
fn Headroom.climbs_allowed(self, index: Size) -> List<i128> {
  require index < @runs.size
  claim result.size == night.steps + 1
  claim every at in 0..=night.steps { is_climb_limit(@runs, @services, index, at, result[at]) }

  slopes = @services.map(service => @runs[index].slope(service))
  List.filled_by(night.steps + 1, at => @climb_allowed(index, slopes, at))
}

fn Headroom.climb_allowed(self, index: Size, slopes: [Traffic], at: Size) -> i128 {
  proved require index < @runs.size and at <= night.steps and slopes.size == @services.size
  proved require every i, service in @services { slopes[i] == @runs[index].slope(service) }
  claim is_climb_limit(@runs, @services, index, at, result)

  run = @runs[index]
  climbed = run.climbed(at * night.step)
  var allowed = i128(run.ramp)
  for i, slope in slopes {
    // It's the limit that the services so far would set.
    invariant every climb in 0..=run.ramp {
      (climb <= allowed) == every j in 0..i { has_room(@runs, index, @services[j], at, climb) }
    }

    if slope == 0 { continue }

    most = climbed + @spare[i][at].floor_div(slope)
    prove every climb in 0..=run.ramp {
      (climb <= most) == has_room(@runs, index, @services[i], at, climb)
    } by {
      dividing_is_exact(@spare[i][at], slope, climb - climbed)
    }

    allowed = min(allowed, most)
  }

  allowed
}

proof fn dividing_is_exact(spare: i128, slope: Traffic, more: Int) {
  require slope > 0
  claim (more <= spare.floor_div(slope)) == (slope * more <= spare)
}

spec fn is_climb_limit(runs: Runs, services: Services, index: Size, at: Size, most: i128) -> Bool {
  require index < runs.size and at <= night.steps

  every climb in 0..=runs[index].ramp {
    (climb <= most) == every service in services { has_room(runs, index, service, at, climb) }
  }
}

spec fn has_room(runs: Runs, index: Size, service: Service, at: Size, climb: Int) -> Bool {
  require index < runs.size and at <= night.steps

  if runs[index].reaches(service) {
    runs[index].slope(service) * climb <= room_at(runs, index, service, at * night.step)
  }
}

fn stays_within(run: Run, allowed: [i128]) -> Bool {
  require allowed.size == night.steps + 1

  every at in run.start / night.step..=run.end() / night.step {
    run.climbed(at * night.step) <= allowed[at]
  }
}

// A run that has room at each of its steps has room at every minute between them.
proof fn steps_settle_a_fit(
  runs: Runs,
  services: Services,
  index: Size,
  start: Stepped,
  allowed: [i128],
) {
  require index < runs.size and start <= runs[index].latest_start()
  require allowed.size == night.steps + 1
  require every at in 0..=night.steps { is_climb_limit(runs, services, index, at, allowed[at]) }

  spec moved = runs[index].starting_at(start)
  claim has_room_from(runs, services, index, start) == stays_within(moved, allowed)

  prove every at in 0..=night.steps {
    (moved.climbed(at * night.step) <= allowed[at]) == every service in services {
      has_room(runs, index, service, at, moved.climbed(at * night.step))
    }
  }

  prove every service in services {
    fits_on(runs, index, moved, service) == has_room_at_steps(runs, index, moved, service)
  } by {
    steps_settle_a_fit_on(runs, index, start, service)
  }
}

spec fn has_room_at_steps(runs: Runs, index: Size, moved: Run, service: Service) -> Bool {
  require index < runs.size

  every at in moved.start / night.step..=moved.end() / night.step {
    has_room(runs, index, service, at, moved.climbed(at * night.step))
  }
}

proof fn steps_settle_a_fit_on(runs: Runs, index: Size, start: Stepped, service: Service) {
  require index < runs.size and start <= runs[index].latest_start()

  spec moved = runs[index].starting_at(start)
  claim fits_on(runs, index, moved, service) == has_room_at_steps(runs, index, moved, service)

  if moved.reaches(service) {
    if has_room_at_steps(runs, index, moved, service) {
      prove every minute in moved.start..=moved.end() {
        is_within(runs, index, moved, service, minute)
      } by {
        room_lasts_a_step(runs, index, moved, service, minute)
      }
    }
  }
}

spec fn is_within(runs: Runs, index: Size, moved: Run, service: Service, minute: Minute) -> Bool {
  require index < runs.size

  moved.traffic(service, minute) <= room_at(runs, index, service, minute)
}

proof fn room_lasts_a_step(runs: Runs, index: Size, moved: Run, service: Service, minute: Minute) {
  require index < runs.size

  spec at = minute / night.step
  spec past = minute % night.step
  claim if is_within(runs, index, moved, service, at * night.step)
      and (past == 0 or is_within(runs, index, moved, service, (at + 1) * night.step)) {
    is_within(runs, index, moved, service, minute)
  }

  total_blends(runs, service, at, past)
  traffic_blends(runs[index], service, at, past)
  traffic_blends(moved, service, at, past)
}

// How much of a service's ceiling the other runs leave, as a minute begins.
pub spec fn room_at(runs: Runs, index: Size, service: Service, minute: Minute) -> Int {
  require index < runs.size

  others = total(runs, service, minute) - runs[index].traffic(service, minute)
  limit(service) - others
}

pub spec fn fits(runs: Runs, services: Services, index: Size, start: Stepped) -> Bool {
  require index < runs.size

  has_room_from(runs, services, index, start) and is_in_order(runs, index, start)
}

pub spec fn has_room_from(runs: Runs, services: Services, index: Size, start: Stepped) -> Bool {
  require index < runs.size

  start <= runs[index].latest_start() and every service in services {
    fits_on(runs, index, runs[index].starting_at(start), service)
  }
}

// It fits, and no start that fits is closer to the run's own, or as close and earlier.
pub spec fn is_nearest_fit(runs: Runs, services: Services, index: Size, start: Stepped) -> Bool {
  require index < runs.size

  own = runs[index].start
  fits(runs, services, index, start) and every other: Stepped {
    if fits(runs, services, index, other) {
      (start - own).abs() < (other - own).abs()
        or ((start - own).abs() == (other - own).abs() and start <= other)
    }
  }
}

pub spec fn fits_on(runs: Runs, index: Size, moved: Run, service: Service) -> Bool {
  require index < runs.size

  if moved.reaches(service) {
    every minute in moved.start..=moved.end() {
      moved.traffic(service, minute) <= room_at(runs, index, service, minute)
    }
  }
}
