// What it means for a run to fit, said plainly. None of this is built. fit.stet finds the fits in a
// quicker way and is proved against these, so they must never be merged with it.
import ./load { Runs, limit, total }
import ./night { Minute, Stepped }
import ./run { Run }
import ./services { Service, Services }
import ./steps { total_blends, traffic_blends }
import ./waits { is_in_order }

// The run at `index` could start here, be in no clash, and upset no wait.
pub spec fn fits(runs: Runs, services: Services, index: Size, start: Stepped) -> Bool {
  require index < runs.size

  fits_but_for_waits(runs, services, index, start) and is_in_order(runs, index, start)
}

// It fits, and it's to be preferred to every other start that does.
pub spec fn is_nearest_fit(runs: Runs, services: Services, index: Size, start: Stepped) -> Bool {
  require index < runs.size

  fits(runs, services, index, start) and every other: Stepped {
    if fits(runs, services, index, other) { is_preferred(start, other, runs[index].start) }
  }
}

// `start` is closer to `own` than `other` is, or it's as close and no later.
pub spec fn is_preferred(start: Stepped, other: Stepped, own: Stepped) -> Bool {
  (start - own).abs() < (other - own).abs()
    or ((start - own).abs() == (other - own).abs() and start <= other)
}

// Started here, the run would end by morning and have room on every service.
pub spec fn fits_but_for_waits(
  runs: Runs,
  services: Services,
  index: Size,
  start: Stepped,
) -> Bool {
  require index < runs.size

  start <= runs[index].latest_start() and every service in services {
    has_room_every_minute(runs, index, runs[index].starting_at(start), service)
  }
}

// One service has room for `moved` for as long as it runs, or gets nothing from it. Here and below,
// `moved` is the run at `index` with another start.
pub spec fn has_room_every_minute(runs: Runs, index: Size, moved: Run, service: Service) -> Bool {
  require index < runs.size

  if moved.reaches(service) {
    every minute in moved.start..=moved.end() {
      has_room_at_minute(runs, index, moved, service, minute)
    }
  }
}

// One service has room for what `moved` sends it, as one minute begins.
spec fn has_room_at_minute(
  runs: Runs,
  index: Size,
  moved: Run,
  service: Service,
  minute: Minute,
) -> Bool {
  require index < runs.size

  moved.traffic(service, minute) <= room_at(runs, index, service, minute)
}

// How much of a service's ceiling the other runs leave, as a minute begins.
pub spec fn room_at(runs: Runs, index: Size, service: Service, minute: Minute) -> Int {
  require index < runs.size

  others = total(runs, service, minute) - runs[index].traffic(service, minute)
  limit(service) - others
}

// One service has room for `moved` at each of its steps, whatever happens between them. The search
// looks only at steps, and `steps_settle_a_fit_on` proves that that's enough.
pub spec fn has_room_every_step(runs: Runs, index: Size, moved: Run, service: Service) -> Bool {
  require index < runs.size

  every at in moved.start / night.step..=moved.end() / night.step {
    has_room_to_climb(runs, index, service, at, moved.climbed(at * night.step))
  }
}

// At step `at`, one service has room for the run if it's `climb` minutes up its ramp, or gets
// nothing from it.
pub spec fn has_room_to_climb(
  runs: Runs,
  index: Size,
  service: Service,
  at: Size,
  climb: Int,
) -> Bool {
  require index < runs.size and at <= night.steps

  if runs[index].reaches(service) {
    runs[index].slope(service) * climb <= room_at(runs, index, service, at * night.step)
  }
}

// At step `at`, every service has room for the run just when it's at most `most` up its ramp.
pub spec fn is_climb_limit(
  runs: Runs,
  services: Services,
  index: Size,
  at: Size,
  most: i128,
) -> Bool {
  require index < runs.size and at <= night.steps

  every climb in 0..=runs[index].ramp {
    (climb <= most)
      == every service in services { has_room_to_climb(runs, index, service, at, climb) }
  }
}

// A run that has room on a service at each of its steps has room at every minute between them.
pub proof fn steps_settle_a_fit_on(runs: Runs, index: Size, start: Stepped, service: Service) {
  require index < runs.size and start <= runs[index].latest_start()

  spec moved = runs[index].starting_at(start)
  claim has_room_every_minute(runs, index, moved, service)
    == has_room_every_step(runs, index, moved, service)

  if moved.reaches(service) {
    if has_room_every_step(runs, index, moved, service) {
      prove every minute in moved.start..=moved.end() {
        has_room_at_minute(runs, index, moved, service, minute)
      } by {
        room_lasts_a_step(runs, index, moved, service, minute)
      }
    }
  }
}

proof fn room_lasts_a_step(runs: Runs, index: Size, moved: Run, service: Service, minute: Minute) {
  require index < runs.size

  spec at = minute / night.step
  spec past = minute % night.step
  claim if has_room_at_minute(runs, index, moved, service, at * night.step)
      and (past == 0 or has_room_at_minute(runs, index, moved, service, (at + 1) * night.step)) {
    has_room_at_minute(runs, index, moved, service, minute)
  }

  total_blends(runs, service, at, past)
  traffic_blends(runs[index], service, at, past)
  traffic_blends(moved, service, at, past)
}
