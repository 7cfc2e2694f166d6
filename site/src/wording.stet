// The sentences that the page builds from the plan.
import ./calls { Share, max_calls, max_percent, max_route_length, max_services, whole_share }
import ./clashes { Clash }
import ./dials { Dial }
import ./fit { first_overloaded_alone, would_fit_without_waits }
import ./load { Runs, highest, highest_point }
import ./night { Stepped, clock }
import ./plan { Plan }
import ./run { Run, requests }
import ./services { Services }
import ./system { Refusal, max_ceiling }
import ./waits { TooLate }

pub fn clash_sentence(clash: Clash, runs: Runs) -> Text {
  names = runs.filter(run => clash.involves(run)).map(run => run.name)
  verb = if names.size == 1 { "alone pushes" } else { "push" }
  minutes = "from {clock(clash.from)} to {clock(clash.to)}"
  "{listed(names, "and")} {verb} {clash.service.name} past its ceiling {minutes}."
}

pub fn clash_detail(clash: Clash, runs: Runs) -> Text {
  peak = requests(highest(runs, clash.service, clash.from, clash.to))
  "Up to {peak.with_commas()} req/s, which is {(peak - clash.service.ceiling).with_commas()} over."
}

// A run may send nothing at the highest point, which looks wrong unless the card says when that is.
pub fn clash_moment(clash: Clash, runs: Runs) -> Text {
  minute = highest_point(runs, clash.service, clash.from, clash.to)
  "Figures for {clock(minute)}, the highest point"
}

// Each of a clash's runs by name, with what it sends the service at the clash's highest point.
pub fn clash_senders(clash: Clash, runs: Runs) -> List<(Text, Text)> {
  minute = highest_point(runs, clash.service, clash.from, clash.to)
  runs
    .filter(run => clash.involves(run))
    .map(run => (run.name, "{requests(run.traffic(clash.service, minute)).with_commas()} req/s"))
}

pub fn clash_count(count: Int) -> Text {
  if count == 0 { "No clashes" } else { count.with_noun("clash", "clashes") }
}

// The plan as plain text, to paste into a runbook or a chat.
pub fn schedule(plan: Plan, clashes: [Clash]) -> Text {
  var lines = plan.runs.sorted_by(run => run.start).map(run => schedule_line(run, plan))
  lines.push("\n{clash_count(clashes.size)}")
  for clash in clashes { lines.push(clash_sentence(clash, plan.runs)) }
  lines.join("\n")
}

fn schedule_line(run: Run, plan: Plan) -> Text {
  traffic = "{run.peak.with_commas()} req/s at {plan.system.name_of(run.target)}"
  shape = "ramp {run.ramp} min, hold {run.hold} min"
  wait = if plan.awaited_by(run) is some(first) { ", after {first.name}" } else { "" }
  "{night.span(run.start, run.end())} {run.name}: {traffic}, {shape}{wait}"
}

// It's rounded up to two decimals at most, so the least share doesn't read as none.
pub fn percentage(share: Share) -> Text { "{F64(share.ceil_div(whole_share / 10_000)) / 100.0}%" }

test percentage {
  1                    => "0.01%"
  31_800_001           => "31.81%"
  31_800_000           => "31.8%"
  16_875 * whole_share => "1687500%"
}

pub fn dial_reading(dial: Dial, run: Run) -> Text {
  if dial == :start { return clock(run.start) }

  "{dial.read(run).with_commas()} {dial_unit(dial)}"
}

pub table dial_unit(dial: Dial) -> Str {
  :peak => "req/s"
  else  => "min"
}

// `starts` are the fits of the run at `index` in this plan.
pub fn fit_sentence(plan: Plan, services: Services, index: Size, starts: [Stepped]) -> Text {
  if starts.is_empty() { return why_nothing_fits(plan, services, index) }

  spans = stretches(starts)
    .map(((from, to)) => if from == to { "at {clock(from)}" } else { night.span(from, to) })
  "Fits if it starts {listed(spans, "or")}."
}

fn why_nothing_fits(plan: Plan, services: Services, index: Size) -> Text {
  if first_overloaded_alone(plan.runs[index], services) is some(service) {
    return "No start fits: by itself it takes {service.name} past its ceiling. Lower its peak."
  }

  if wait_clause(plan, index) is some(wait)
      and would_fit_without_waits(plan.runs, services, index) {
    return "No start fits while {wait}."
  }

  "No start fits. Shorten it, lower its peak or move another run."
}

// It's none if the run at `index` neither waits nor is waited for.
fn wait_clause(plan: Plan, index: Size) -> Text? {
  if plan.awaited_by(plan.runs[index]) is some(first) { return "it waits for {first.name}" }

  names = plan.runs.filter(run => run.waits_for == index).map(run => run.name)
  if names.is_empty() { return none }

  verb = if names.size == 1 { "waits" } else { "wait" }
  "{listed(names, "and")} {verb} for it"
}

pub fn reason(refusal: Refusal) -> Text {
  match refusal {
    :bad_ceiling => "A ceiling has to be a whole number from 1 to {max_ceiling.with_commas()}."
    :bad_share => "A share has to be a whole percentage from 1 to {max_percent}."
    :too_many_services => "A system can have at most {max_services} services."
    :last_service => "A system needs at least one service."
    :too_many_calls => "A system can have at most {max_calls} calls."
    :repeated_call(caller, callee) => "{caller} already calls {callee}. Change that call's share."
    :looped_route(names) => "That call would make a loop: {names.join(" → ")}."
    :long_route(names) => {
      "That would make a route of {names.size - 1} calls, and the most is {max_route_length}: "
        + "{names.join(" → ")}."
    }
    :aimed_at(service, runs) => {
      verb = if runs.size == 1 { "is" } else { "are" }
      "{service} can't be removed while {listed(runs, "and")} {verb} aimed at it."
    }
  }
}

pub fn why_too_late(refusal: TooLate) -> Text {
  TooLate { run, first } = refusal
  hours = night.span(first.end(), first.end() + run.duration())
  "{run.name} can't wait for {first.name}. It would run {hours}, past {clock(night.length)}."
}

// The first and last start of each unbroken underline.
fn stretches(starts: [Stepped]) -> List<(Int, Int)> {
  var found = List<(Int, Int)>()
  for start in starts {
    if edit found.last() is some(stretch) and stretch.1 + night.step == start {
      stretch.1 = start
    } else {
      found.push((start, start))
    }
  }

  found
}

fn listed(items: [Text], conjunction: Str) -> Text {
  if items.size <= 1 { return items.join("") }

  "{items[..items.size - 1].join(", ")} {conjunction} {items[items.size - 1]}"
}

expect listed(["A"], "and") == "A"
expect listed(["A", "B"], "or") == "A or B"
expect listed(["A", "B", "C"], "and") == "A, B and C"
