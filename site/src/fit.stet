// The search for the starts at which a run fits. room.stet says what that means.
import ./load { Runs, limit, spare_by_step }
import ./night { Stepped }
import ./room {
  fits, has_room_every_minute, has_room_to_climb, has_room_every_step, fits_but_for_waits,
  is_climb_limit, is_nearest_fit, is_preferred, steps_settle_a_fit_on,
}
import ./run { Run, Traffic }
import ./services { Service, Services }
import ./waits { is_in_order }

// Every start at which the run at `index` would fit, in order. drops.stet proves that these agree
// with the clashes that are marked after a drop.
pub fn fitting_starts(runs: Runs, services: Services, index: Size) -> List<Stepped> {
  require index < runs.size
  claim every start: Stepped { result.has(start) == fits(runs, services, index, start) }
  claim every i in 1..result.size { result[i - 1] < result[i] }
  claim never panics

  Headroom(runs, services).fitting_starts(index)
}

// Whether the run at `index` would fit at some start, if there were no waits.
pub fn would_fit_without_waits(runs: Runs, services: Services, index: Size) -> Bool {
  require index < runs.size
  claim result == any start: Stepped { fits_but_for_waits(runs, services, index, start) }

  not Headroom(runs, services).starts_with_room(index).is_empty()
}

// The first service that a run's peak would take past its ceiling, with no other run there at all.
pub fn first_overloaded_alone(run: Run, services: Services) -> Service? {
  services.first_where(service => run.traffic(service, run.start + run.ramp) > limit(service))
}

// The one of these starts that's nearest to `own`.
pub fn nearest_start(starts: [Stepped], own: Stepped) -> Stepped? {
  proved require every i in 1..starts.size { starts[i - 1] < starts[i] }
  claim (result is none) == starts.is_empty()
  claim if result is some(start) {
    starts.has(start) and every other in starts { is_preferred(start, other, own) }
  }

  starts.min_by(start => (start - own).abs())
}

// What the runs leave of each ceiling. It's worked out once, and serves for every run and start.
pub type Headroom {
  pub readonly runs: Runs,
  pub readonly services: Services,
  spare: List<List<i128>>,
}
  claim @spare.size == @services.size
  claim every i, service in @services { @spare[i] == spare_by_step(@runs, service) }

pub fn Headroom.new(runs: Runs, services: Services) -> Headroom {
  claim result.runs == runs and result.services == services

  Headroom { runs, services, spare: services.map(service => spare_by_step(runs, service)) }
}

pub fn Headroom.nearest_fit(self, index: Size) -> Stepped? {
  require index < @runs.size
  claim (result is none) == every start: Stepped { not fits(@runs, @services, index, start) }
  claim if result is some(start) { is_nearest_fit(@runs, @services, index, start) }

  nearest_start(@fitting_starts(index), @runs[index].start)
}

fn Headroom.fitting_starts(self, index: Size) -> List<Stepped> {
  require index < @runs.size
  claim every start: Stepped { result.has(start) == fits(@runs, @services, index, start) }
  claim every i in 1..result.size { result[i - 1] < result[i] }

  @starts_with_room(index).filter(start => is_in_order(@runs, index, start))
}

// Every start at which the run would fit if there were no waits, in order.
fn Headroom.starts_with_room(self, index: Size) -> List<Stepped> {
  require index < @runs.size
  claim every start: Stepped {
    result.has(start) == fits_but_for_waits(@runs, @services, index, start)
  }

  claim every i in 1..result.size { result[i - 1] < result[i] }

  run = @runs[index]
  allowed = @climbs_allowed(index)
  var starts = List<Stepped>()
  for steps in 0..run.latest_start() / night.step + 1 {
    invariant every start: Stepped {
      starts.has(start)
        == (start < steps * night.step and fits_but_for_waits(@runs, @services, index, start))
    }

    moved = run.starting_at(steps * night.step)
    proof steps_settle_a_fit(@runs, @services, index, moved.start, allowed)
    if stays_within(moved, allowed) { starts.push(moved.start) }
  }

  starts
}

// How far up its ramp a run could be at each step, and take no service past its ceiling. It's
// negative where the other runs pass the ceiling of a service that it reaches.
fn Headroom.climbs_allowed(self, index: Size) -> List<i128> {
  require index < @runs.size
  claim result.size == night.steps + 1
  claim every at in 0..=night.steps { is_climb_limit(@runs, @services, index, at, result[at]) }

  slopes = @services.map(service => @runs[index].slope(service))
  List.filled_by(night.steps + 1, at => @climb_allowed(index, slopes, at))
}

fn Headroom.climb_allowed(self, index: Size, slopes: [Traffic], at: Size) -> i128 {
  proved require index < @runs.size and at <= night.steps and slopes.size == @services.size
  proved require every i, service in @services { slopes[i] == @runs[index].slope(service) }
  claim is_climb_limit(@runs, @services, index, at, result)

  run = @runs[index]
  climbed = run.climbed(at * night.step)
  var allowed = i128(run.ramp)
  for i, slope in slopes {
    // It's the limit that the services so far would set.
    invariant every climb in 0..=run.ramp {
      (climb <= allowed)
        == every j in 0..i { has_room_to_climb(@runs, index, @services[j], at, climb) }
    }

    if slope == 0 { continue }

    most = climbed + @spare[i][at].floor_div(slope)
    prove every climb in 0..=run.ramp {
      (climb <= most) == has_room_to_climb(@runs, index, @services[i], at, climb)
    } by {
      dividing_is_exact(@spare[i][at], slope, climb - climbed)
    }

    allowed = min(allowed, most)
  }

  allowed
}

proof fn dividing_is_exact(spare: i128, slope: Traffic, more: Int) {
  require slope > 0
  claim (more <= spare.floor_div(slope)) == (slope * more <= spare)
}

fn stays_within(run: Run, allowed: [i128]) -> Bool {
  require allowed.size == night.steps + 1

  every at in run.start / night.step..=run.end() / night.step {
    run.climbed(at * night.step) <= allowed[at]
  }
}

// A run that stays within the climbs allowed at its steps has room on every service throughout.
proof fn steps_settle_a_fit(
  runs: Runs,
  services: Services,
  index: Size,
  start: Stepped,
  allowed: [i128],
) {
  require index < runs.size and start <= runs[index].latest_start()
  require allowed.size == night.steps + 1
  require every at in 0..=night.steps { is_climb_limit(runs, services, index, at, allowed[at]) }

  spec moved = runs[index].starting_at(start)
  claim fits_but_for_waits(runs, services, index, start) == stays_within(moved, allowed)

  prove every at in 0..=night.steps {
    (moved.climbed(at * night.step) <= allowed[at]) == every service in services {
      has_room_to_climb(runs, index, service, at, moved.climbed(at * night.step))
    }
  }

  prove every service in services {
    has_room_every_minute(runs, index, moved, service)
      == has_room_every_step(runs, index, moved, service)
  } by {
    steps_settle_a_fit_on(runs, index, start, service)
  }
}
