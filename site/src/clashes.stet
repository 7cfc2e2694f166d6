// Where and when the runs pass a ceiling, and which of them are responsible.
import ./load { Runs, is_over, limit, spare_by_step, total }
import ./night { Minute }
import ./run { Run }
import ./services { Service, Services }
import ./steps { total_blends }

// An unbroken stretch of minutes, in each of which a service passes its ceiling.
pub data Clash { service: Service, from: Minute, to: Minute } where from < to

pub fn Clash.duration(self) -> Int { @to - @from }

pub spec fn Clash.covers(self, service: Service, minute: Int) -> Bool {
  @service == service and @from <= minute < @to
}

// A run is responsible if it sends the service any traffic during the clash.
pub fn Clash.involves(self, run: Run) -> Bool {
  claim result == any minute in @from..@to { sends_during(run, @service, minute) }

  spec first = max(@from, run.start)
  prove if run.reaches(@service) and first < run.end() { sends_during(run, @service, first) }
  run.reaches(@service) and run.start < @to and @from < run.end()
}

spec fn sends_during(run: Run, service: Service, minute: Int) -> Bool {
  run.traffic(service, minute) > 0 or run.traffic(service, minute + 1) > 0
}

// Every clash of the night, earliest first.
pub fn find_clashes(runs: Runs, services: Services) -> List<Clash> {
  // No minute is marked in error,
  claim every clash in result { services.has(clash.service) and is_genuine(clash, runs) }

  // and none is missed.
  claim every service in services { marks_up_to(result, runs, service, night.length) }

  // Each clash is a whole stretch, and is given once, so its sentence has the right minutes.
  claim every clash in result { is_whole(clash, runs) }
  claim are_all_apart(result)

  claim every i in 1..result.size { result[i - 1].from <= result[i].from }
  claim never panics

  services.flat_map(service => clashes_on(runs, service)).sorted_by(clash => clash.from)
}

fn clashes_on(runs: Runs, service: Service) -> List<Clash> {
  claim every clash in result { is_genuine(clash, runs) }
  claim marks_up_to(result, runs, service, night.length)
  claim every clash in result { clash.service == service and is_whole(clash, runs) }
  claim are_all_apart(result)

  is_above = above_by_minute(runs, service)
  var found = List<Clash>(), from = 0
  for minute in 0..night.length {
    // The stretch that's still open began at `from`, and no sooner.
    invariant 0 <= from <= minute
    invariant every over in from..minute { is_over(runs, service, over) }
    invariant from == 0 or not is_over(runs, service, from - 1)
    invariant every clash in found { clash.to < from }

    // Only the stretch that's still open has yet to be marked.
    invariant marks_up_to(found, runs, service, from)

    if is_above[minute] or is_above[minute + 1] { continue }
    if from < minute { found.push(Clash { service, from, to: minute }) }
    from = minute + 1
  }

  if from < night.length { found.push(Clash { service, from, to: night.length }) }
  found
}

// Whether a service is above its ceiling as each minute begins, and as the night ends.
fn above_by_minute(runs: Runs, service: Service) -> List<Bool> {
  claim result.size == night.length + 1
  claim every minute in 0..=night.length {
    result[minute] == (total(runs, service, minute) > limit(service))
  }

  spare = spare_by_step(runs, service)
  List.filled_by(night.length + 1, minute => is_above_at(runs, service, spare, minute))
}

fn is_above_at(runs: Runs, service: Service, spare: [i128], minute: Minute) -> Bool {
  proved require spare == spare_by_step(runs, service)
  claim result == (total(runs, service, minute) > limit(service))

  (at, past) = (minute / night.step, minute % night.step)
  proof total_blends(runs, service, at, past)
  if past == 0 or (spare[at] < 0) == (spare[at + 1] < 0) { return spare[at] < 0 }

  // The runs only have to be added up in a step where their total crosses the ceiling.
  total(runs, service, minute) > limit(service)
}

pub spec fn is_genuine(clash: Clash, runs: Runs) -> Bool {
  every minute in clash.from..clash.to { is_over(runs, clash.service, minute) }
}

// The service is within its ceiling in the minute before the clash, and in the minute after it.
spec fn is_whole(clash: Clash, runs: Runs) -> Bool {
  (clash.from == 0 or not is_over(runs, clash.service, clash.from - 1))
    and (clash.to == night.length or not is_over(runs, clash.service, clash.to))
}

// No two clashes on one service overlap, or even touch.
spec fn are_all_apart(clashes: [Clash]) -> Bool {
  every later in 0..clashes.size {
    every earlier in 0..later { are_apart(clashes[earlier], clashes[later]) }
  }
}

spec fn are_apart(a: Clash, b: Clash) -> Bool {
  a.service != b.service or a.to < b.from or b.to < a.from
}

pub spec fn marks_up_to(clashes: [Clash], runs: Runs, service: Service, end: Minute) -> Bool {
  every minute in 0..end {
    if is_over(runs, service, minute) {
      any clash in clashes { clash.covers(service, minute) }
    }
  }
}
