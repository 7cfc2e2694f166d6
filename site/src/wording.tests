import test_tabs
import ./helpers { fit_summary, open_plan }
import ./load { Runs }
import ./model { Seed }
import ./plan { Plan }
import ./system { System }

with test_tabs

// Every run is aimed at the one service, and the second and fourth wait for the first if they can.
fn crowded_night(seeds: [Seed; 4]) -> Runs {
  var runs: Runs = List.filled_by(4, i => {
    run = seeds[i].run(System())
    Run { ..run, name: "Run {i}", peak: 100 + run.peak % 1000 }
  })

  for i in [1, 3] {
    start = max(runs[i].start, runs[0].end())
    if start <= runs[i].latest_start() { runs[i] = Run { ..runs[i], start, waits_for: 0 } }
  }

  runs
}

fn summaries(runs: Runs) -> List<Text> {
  tab = open_plan(Plan { system: System(), runs })
  var said = List<Text>()
  for run in runs {
    tab.click("Choose {run.name}")
    said.push(fit_summary(tab))
  }

  tab.close()
  said
}

test "a wait is blamed exactly when the same night with no waits has a fit" (seeds: [Seed; 4]) {
  set_time_limit(120s)
  runs = crowded_night(seeds)
  unhindered = summaries(runs.map(run => Run { ..run, waits_for: none }))
  for i, said in summaries(runs) {
    if said.starts_with("Fits") { continue }

    waiting = runs.filter(run => run.waits_for == i).map(run => run.name)
    blame = match waiting {
      [] => "No start fits while it waits for Run 0."
      [only] => "No start fits while {only} waits for it."
      else => "No start fits while Run 1 and Run 3 wait for it."
    }

    expect said == if unhindered[i].starts_with("Fits") { blame } else { unhindered[i] }
  }
}
