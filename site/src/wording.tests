// The sentence that says where the chosen run fits, or why it fits nowhere.
import test_tabs
import ./helpers {
  choose_heavy, enter, fit_summary, heavy, hours, make_wait, open_in_chromium, open_plan, other,
  pull, sentences,
}
import ./load { Runs }
import ./model { Seed }
import ./plan { Plan }
import ./system { System }

with test_tabs

test "the fitting starts follow the run's peak and target" {
  tab = choose_heavy([heavy, Run { ..other, start: 100 }])
  expect fit_summary(tab) == "Fits if it starts 22:00–22:50 or 00:30–05:00."
  tab.type("Peak", "1200")
  expect fit_summary(tab)
    == "No start fits: by itself it takes Database past its ceiling. Lower its peak."
  tab.type("Aimed at", "Cache")
  expect fit_summary(tab) == "Fits if it starts 22:00–05:00."
}

test "a run that's crowded out says so, and a single fitting start is one time" {
  long = Run { ..other, hold: 240 }
  tab = choose_heavy([Run { ..heavy, hold: 210 }, long])
  expect fit_summary(tab) == "Fits if it starts at 02:10."
  tab.type("Hold", "215")
  expect fit_summary(tab) == "No start fits. Shorten it, lower its peak or move another run."
  expect tab.is_disabled("Earlier fit") and tab.is_disabled("Later fit")
}

test "when only a wait keeps a run from fitting, the page says so" {
  set_time_limit(120s)
  tab = open_in_chromium()
  make_wait(tab, "Catalog crawl", "Checkout rush")
  tab.click("Choose Checkout rush")
  expect fit_summary(tab) == "No start fits while Catalog crawl waits for it."
  make_wait(tab, "Search spike", "Checkout rush")
  tab.click("Choose Checkout rush")
  expect fit_summary(tab) == "No start fits while Catalog crawl and Search spike wait for it."
}

test "a waiting run with no fit is told that its wait is why, until it wouldn't fit anyway" {
  set_time_limit(120s)
  tab = open_in_chromium()
  make_wait(tab, "Checkout rush", "Catalog crawl")
  tab.type("Hold in min", "60")
  expect fit_summary(tab) == "No start fits while it waits for Catalog crawl."
  tab.type("Hold in min", "120")
  expect fit_summary(tab) == "No start fits. Shorten it, lower its peak or move another run."
}

test "a peak that's too high by itself is blamed before a wait is" {
  set_time_limit(120s)
  tab = open_in_chromium()
  make_wait(tab, "Catalog crawl", "Checkout rush")
  tab.click("Choose Checkout rush")
  before = hours(tab)
  tab.press("f")
  expect hours(tab) == before
  enter(tab, "Peak in req/s", "810")
  expect fit_summary(tab)
    == "No start fits: by itself it takes Checkout past its ceiling. Lower its peak."
  enter(tab, "Peak in req/s", "500")
  expect fit_summary(tab) == "Fits if it starts 22:00–00:00."
}

test "the sentence about fits stays during a move, whose push may then clear every clash" {
  set_time_limit(120s)
  tab = open_in_chromium()
  make_wait(tab, "Catalog crawl", "Checkout rush")
  pull(tab, "Start of Checkout rush", minutes: 120)
  expect fit_summary(tab) == "No start fits while Catalog crawl waits for it."
  tab.press("escape")
  tab.pointer_up()
  pull(tab, "Start of Checkout rush", minutes: 60)
  tab.pointer_up()
  expect sentences(tab) == [] and fit_summary(tab).starts_with("Fits if it starts at 00:40")
}

// Every run is aimed at the one service, and the second and fourth wait for the first if they can.
fn crowded_night(seeds: [Seed; 4]) -> Runs {
  var runs: Runs = List.filled_by(4, i => {
    run = seeds[i].run(System())
    Run { ..run, name: "Run {i}", peak: 100 + run.peak % 1000 }
  })

  for i in [1, 3] {
    start = max(runs[i].start, runs[0].end())
    if start <= runs[i].latest_start() { runs[i] = Run { ..runs[i], start, waits_for: 0 } }
  }

  runs
}

fn summaries(runs: Runs) -> List<Text> {
  tab = open_plan(Plan { system: System(), runs })
  var said = List<Text>()
  for run in runs {
    tab.click("Choose {run.name}")
    said.push(fit_summary(tab))
  }

  tab.close()
  said
}

test "a wait is blamed exactly when the same night with no waits has a fit" (seeds: [Seed; 4]) {
  set_time_limit(120s)
  runs = crowded_night(seeds)
  unhindered = summaries(runs.map(run => Run { ..run, waits_for: none }))
  for i, said in summaries(runs) {
    if said.starts_with("Fits") { continue }

    waiting = runs.filter(run => run.waits_for == i).map(run => run.name)
    blame = match waiting {
      [] => "No start fits while it waits for Run 0."
      [only] => "No start fits while {only} waits for it."
      else => "No start fits while Run 1 and Run 3 wait for it."
    }

    expect said == if unhindered[i].starts_with("Fits") { blame } else { unhindered[i] }
  }
}
