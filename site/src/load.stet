// The combined traffic of several runs, and whether it passes a ceiling.
import ./night
import ./run { Run, traffic_at, units_per_request }
import ./services { Service }

// As many as there's room to tell apart in a stack of curves.
pub const max_runs = 16

pub type Runs = List<Run> where it.size <= max_runs

// A service's ceiling, in units of traffic.
pub fn limit(service: Service) -> i128 { i128(service.ceiling) * units_per_request }

// What `service` gets from all the runs at the moment when `minute` begins.
pub fn total(runs: Runs, service: Service, minute: Int) -> i128 {
  claim result == total_at(runs, service, minute, 1) and result >= 0

  runs.sum(run => run.traffic(service, minute))
}

// The same at any instant, multiplied by `per_minute` as `traffic_at` is.
pub spec fn total_at(runs: [Run], service: Service, ticks: Int, per_minute: Int) -> Int {
  runs.sum(run => traffic_at(run, service, ticks, per_minute))
}

// Whether `service` passes its ceiling at any instant of this minute. Runs only turn on whole
// minutes, so within one the total is a straight line, and is highest at one of its ends.
// instants.stet proves that.
pub fn is_over(runs: Runs, service: Service, minute: night.Minute) -> Bool {
  total(runs, service, minute) > limit(service) or total(runs, service, minute + 1) > limit(service)
}

// How much of a service's ceiling is unused at each step of the night, and at its end. Runs only
// turn at steps, so these few numbers settle most questions without adding the runs up again.
pub fn spare_by_step(runs: Runs, service: Service) -> List<i128> {
  claim result.size == night.steps + 1
  claim every at in 0..=night.steps {
    result[at] == limit(service) - total(runs, service, at * night.step)
  }

  List.filled_by(night.steps + 1, at => limit(service) - total(runs, service, at * night.step))
}

// The minutes from `from` to `to` between which a service's total is a straight line, in order.
pub fn corners(runs: Runs, service: Service, from: Int, to: Int) -> List<Int> {
  all = runs.filter(run => run.reaches(service)).flat_map(run => run.corners())
  var minutes = [from, to] + all.filter(minute => from < minute < to)
  minutes.sort()
  minutes.dedup()
  minutes
}

// The earliest minute from `from` to `to` at which a service's total is at its highest.
pub fn highest_point(runs: Runs, service: Service, from: Int, to: Int) -> Int {
  corners(runs, service, from, to).min_by(minute => -total(runs, service, minute))
    else panic("both ends are always among the corners")
}

pub fn highest(runs: Runs, service: Service, from: Int, to: Int) -> i128 {
  total(runs, service, highest_point(runs, service, from, to))
}
