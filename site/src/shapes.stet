// The outlines that the timeline draws. Their x is in minutes and their y in requests a second,
// and the style sheet turns each drawing the right way up.
import ./clashes { Clash }
import ./load { Runs, total }
import ./night
import ./run { Run, units_per_request }
import ./services { Service }

// How far across the timeline this many minutes reach, as a percentage.
pub fn percent(minutes: Int) -> F64 { 100.0 * F64(minutes) / F64(night.length) }

pub fn run_outline(run: Run) -> Text { area([run], run.target, run.start, run.end()) }

// The part of a run's outline that's within a clash.
pub fn clashing_part(run: Run, clash: Clash) -> Text {
  area([run], run.target, max(run.start, clash.from), min(run.end(), clash.to))
}

// All that's under a service's total, between two minutes.
pub fn area(runs: Runs, service: Service, from: Int, to: Int) -> Text {
  "{from},0 {curve(runs, service, from, to).join(" ")} {to},0"
}

// The total is straight between the runs' corners, so those points draw it exactly.
fn curve(runs: Runs, service: Service, from: Int, to: Int) -> List<Text> {
  corners = runs.filter(run => run.reaches(service)).flat_map(run => run.corners())
  var minutes = [from, to] + corners.filter(minute => from < minute < to)
  minutes.sort()
  minutes.dedup()
  minutes.map(minute => "{minute},{height(total(runs, service, minute))}")
}

fn height(traffic: Int) -> Int { (traffic + units_per_request / 2) / units_per_request }
