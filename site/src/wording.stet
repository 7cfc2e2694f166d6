// The sentences that the page builds from the plan.
import ./clashes { Clash }
import ./load { Runs, highest }
import ./night { clock }
import ./run { requests }

pub fn clash_sentence(clash: Clash, runs: Runs) -> Text {
  names = runs.filter(run => clash.involves(run)).map(run => run.name)
  verb = if names.size == 1 { "alone pushes" } else { "push" }
  minutes = "from {clock(clash.from)} to {clock(clash.to)}"
  "{listed(names, "and")} {verb} {clash.service.label} past its ceiling {minutes}."
}

pub fn clash_detail(clash: Clash, runs: Runs) -> Text {
  peak = requests(highest(runs, clash.service, clash.from, clash.to))
  "Up to {peak.with_commas()} req/s, which is {(peak - clash.service.ceiling).with_commas()} over."
}

pub fn clash_count(count: Int) -> Text {
  if count == 0 { "No clashes" } else { count.with_noun("clash", "clashes") }
}

fn listed(items: [Text], conjunction: Str) -> Text {
  if items.size <= 1 { return items.join("") }

  "{items[..items.size - 1].join(", ")} {conjunction} {items[items.size - 1]}"
}

expect listed(["A"], "and") == "A"
expect listed(["A", "B"], "or") == "A or B"
expect listed(["A", "B", "C"], "and") == "A, B and C"
