// The outlines that the timeline draws. Their x is in minutes and their y in requests a second,
// and the style sheet turns each drawing the right way up.
import ./clashes { Clash }
import ./load { Runs, corners, total }
import ./night
import ./run { Run, max_peak, units_per_request }
import ./services { Service }

// How far across the timeline this many minutes reach, as a percentage.
pub fn percent(minutes: Int) -> F64 { 100.0 * F64(minutes) / F64(night.length) }

// Which of three grays a run has, in its lane and in every stack.
pub fn shade(index: Size) -> Int { index % 3 }

// A run is drawn at least this much of its lane's height, so that a low one is plain to see.
const least_height = 0.3

// How much of its lane's height a run fills.
pub fn peak_fraction(run: Run) -> F64 {
  least_height + (1.0 - least_height) * F64(run.peak) / F64(max_peak)
}

pub fn run_outline(run: Run, target: Service) -> Text { area([run], target, run.start, run.end()) }

// The part of a run's outline that's within a clash.
pub fn clashing_part(run: Run, target: Service, clash: Clash) -> Text {
  area([run], target, max(run.start, clash.from), min(run.end(), clash.to))
}

// All that's under a service's total, between two minutes.
pub fn area(runs: Runs, service: Service, from: Int, to: Int) -> Text {
  "{from},0 {curve(runs, service, from, to).join(" ")} {to},0"
}

// One run's part of a service's stack. `index` is the run's place in the plan.
pub data Layer { index: Size, name: Text, points: Text }

// A layer for each run that reaches the service, from the bottom up. The chosen run goes on top,
// where it can be seen to meet the ceiling.
pub fn stack(runs: Runs, service: Service, chosen: Size?) -> List<Layer> {
  order = List.filled_by(runs.size, index => index).sorted_by(index => chosen == index)
  var layers = List<Layer>(), top = List.filled(night.steps + 1, Vertex {})
  for index in order {
    run = runs[index]
    if not run.reaches(service) { continue }

    lower = edge(top, run)
    slope = in_requests(run.slope(service))
    for minute in run.start..=run.end() by night.step {
      top[minute / night.step].height += slope * F64(run.climbed(minute))
    }

    for minute in run.corners() { top[minute / night.step].is_corner = true }
    upper = edge(top, run)
    layers.push(Layer { index, name: run.name, points: (upper + lower.reversed()).join(" ") })
  }

  layers
}

// The top of a stack at one step of the night.
data Vertex { height: F64 = 0.0, is_corner: Bool = false }

// The points along the top of a stack, for as long as a run lasts.
fn edge(top: [Vertex], run: Run) -> List<Text> {
  var points = List<Text>()
  for minute in run.start..=run.end() by night.step {
    vertex = top[minute / night.step]
    is_end = minute == run.start or minute == run.end()
    if vertex.is_corner or is_end { points.push(point(minute, vertex.height)) }
  }

  points
}

fn curve(runs: Runs, service: Service, from: Int, to: Int) -> List<Text> {
  minutes = corners(runs, service, from, to)
  minutes.map(minute => point(minute, in_requests(total(runs, service, minute))))
}

fn in_requests(traffic: i128) -> F64 { F64(traffic) / F64(units_per_request) }

// A ceiling may be as low as one request a second, so a low height has two decimals.
fn point(minute: Int, height: F64) -> Text {
  "{minute},{if height < 100.0 { (100.0 * height).round() / 100.0 } else { height.round() }}"
}
