// Dropping a run at a new start, and the proof that an underlined start is a safe one.
import ./clashes { Clash, find_clashes, is_genuine, marks_up_to }
import ./fit { fitting_starts }
import ./load { Runs, is_over, limit, total }
import ./night { Stepped }
import ./room { fits, has_room_every_minute, fits_but_for_waits, room_at }
import ./run { Run, traffic_at }
import ./services { Service, Services }
import ./waits { is_in_order }

// The runs, once the one at `index` has been dropped at `start`.
pub fn dropped(runs: Runs, index: Size, start: Stepped) -> Runs {
  require index < runs.size and start <= runs[index].latest_start()

  // It lands just where it was dropped, in the same shape, and no other run changes.
  claim result.size == runs.size and result[index] == Run { ..runs[index], start }
  claim every other in 0..runs.size { other == index or result[other] == runs[other] }

  var after = runs
  after[index] = runs[index].starting_at(start)
  after
}

// A start is underlined exactly when it upsets no wait, and no clash would name the run after it's
// dropped there.
pub proof fn underlines_are_exact(runs: Runs, services: Services, index: Size, start: Stepped) {
  require index < runs.size and start <= runs[index].latest_start()

  spec after = dropped(runs, index, start)
  claim fitting_starts(runs, services, index).has(start)
    == (is_in_order(runs, index, start)
      and every clash in find_clashes(after, services) { not clash.involves(after[index]) })

  room_is_being_clear(runs, services, index, start)
}

// Waits aside, a run has room at a start exactly when no clash would name it there. So a wait is
// blamed only if some start really is clear, and she's told to weaken the run only if none is.
pub proof fn room_is_being_clear(runs: Runs, services: Services, index: Size, start: Stepped) {
  require index < runs.size and start <= runs[index].latest_start()

  spec after = dropped(runs, index, start)
  claim fits_but_for_waits(runs, services, index, start)
    == every clash in find_clashes(after, services) { not clash.involves(after[index]) }

  prove every service in services {
    has_room_every_minute(runs, index, after[index], service)
      == is_clear_on(after, after[index], service)
  } by {
    fitting_is_being_clear(runs, index, start, service)
  }

  blames_unless_clear(find_clashes(after, services), after, services, after[index])
}

// A run's underlines don't shift as it's moved, so one that she aims for is there when she arrives.
pub proof fn underlines_stay_put(runs: Runs, services: Services, index: Size, start: Stepped) {
  require index < runs.size and start <= runs[index].latest_start()

  spec after = dropped(runs, index, start)
  claim every other: Stepped {
    fits(after, services, index, other) == fits(runs, services, index, other)
  }

  prove every service in services {
    every minute in 0..=night.length {
      room_at(after, index, service, minute) == room_at(runs, index, service, minute)
    }
  }
}

// Whether a service stays within its ceiling for as long as a run sends it anything.
spec fn is_clear_on(runs: Runs, run: Run, service: Service) -> Bool {
  if run.reaches(service) {
    every minute in run.start..run.end() { not is_over(runs, service, minute) }
  }
}

proof fn fitting_is_being_clear(runs: Runs, index: Size, start: Stepped, service: Service) {
  require index < runs.size and start <= runs[index].latest_start()

  spec after = dropped(runs, index, start)
  claim has_room_every_minute(runs, index, after[index], service)
    == is_clear_on(after, after[index], service)

  prove every minute in 0..=night.length {
    room_at(runs, index, service, minute) - after[index].traffic(service, minute)
      == limit(service) - total(after, service, minute)
  } by {
    sum_with(runs, index, after[index], run => traffic_at(run, service, minute, 1))
  }
}

proof fn blames_unless_clear(clashes: [Clash], runs: Runs, services: Services, run: Run) {
  require every clash in clashes { services.has(clash.service) and is_genuine(clash, runs) }
  require every service in services { marks_up_to(clashes, runs, service, night.length) }
  claim (every clash in clashes { not clash.involves(run) })
    == every service in services { is_clear_on(runs, run, service) }
}
