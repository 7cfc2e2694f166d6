// No claim says what a view draws, so this reads the whole page back after each generated step.
import json
import test_tabs { BrowserTab, css }
import ./clashes { find_clashes }
import ./fit { fitting_starts }
import ./helpers {
  chosen, heavy, hours, names, on_sample, open_with, other, pull, sample_services, sentences, waits,
}
import ./load { Runs }
import ./model { Seed }
import ./night
import ./sample

with test_tabs

type Step =
  | pick(u8)
  | click_underline(u8)
  | set_peak(u8)
  | aim(u8)
  | set_start(u8)
  | set_hold(u8)
  | wait_for(u8)
  | delete
  | escape
  | take_back
  | other_tab_reverses

// What the page should hold.
data Expected { runs: Runs, choice: Size? = none, earlier: List<(Runs, Size?)> = [] }

fn Expected.change_to(edit self, runs: Runs) {
  if runs != @runs { @earlier.push((@runs, @choice)) }
  @runs = runs
}

// Takes a step on the page and in the model, unless there's no control for it.
fn take_step(step: Step, tab: BrowserTab, edit expected: Expected) {
  var runs = copy expected.runs
  match step {
    :pick(number) => if not runs.is_empty() {
      index = Int(number) % runs.size
      tab.click("Choose {runs[index].name}")
      expected.choice = index
    }
    :click_underline(number) => {
      index = expected.choice else return
      starts = fitting_starts(runs, sample_services, index)
      if starts.is_empty() { return }
      runs[index].start = starts[Int(number) % starts.size]
      tab.click("Start at {night.clock(runs[index].start)}")
      expected.change_to(runs)
    }
    :set_peak(number) => {
      index = expected.choice else return
      peak = 10 + 10 * (Int(number) % 150)
      tab.type("Peak", "{peak}")

      // A saved peak of 637 has its thumb at 640, and a thumb that stays put changes nothing.
      if peak != (runs[index].peak + 5) / 10 * 10 { runs[index].peak = peak }
      expected.change_to(runs)
    }
    :aim(number) => {
      index = expected.choice else return
      target = sample_services[Int(number) % sample_services.size]
      runs[index].target = target.id
      tab.type("Aimed at", target.name)
      expected.change_to(runs)
    }
    :set_start(number) => {
      index = expected.choice else return
      start = 5 * (Int(number) * 37 % 97)
      tab.type("Start", "{start}")
      expected.change_to(model.slid(runs, index, start, runs[index].hold))
    }
    :set_hold(number) => {
      index = expected.choice else return
      hold = 5 * (Int(number) * 19 % 49)
      tab.type("Hold", "{hold}")
      expected.change_to(model.slid(runs, index, runs[index].start, hold))
    }
    :wait_for(number) => {
      index = expected.choice else return
      offered = model.offered(runs, index)
      first = offered.get(Int(number) % (offered.size + 1))
      tab.type("Waits for", first.map(i => runs[i].name) else "Nothing")
      start = max(runs[index].start, first.map(i => runs[i].end()) else 0)
      if start + runs[index].duration() > night.length { return }
      runs[index] = Run { ..runs[index], start, waits_for: first }
      expected.change_to(runs)
    }
    :delete => {
      index = expected.choice else return
      _ = runs.remove(index)
      tab.click("Remove")
      expected.change_to(model.rearranged(expected.runs, runs))
      expected.choice = none
    }
    :escape => {
      tab.press_in("Add a run", "escape")
      expected.choice = none
    }
    :take_back => {
      before = expected.earlier.pop() else return
      tab.click("Undo")
      (expected.runs, expected.choice) = before
    }
    :other_tab_reverses => if runs.size > 1 {
      runs = model.rearranged(runs, runs.reversed())
      tab.store(:local, "plan", json.encode(on_sample(runs)))
      expected = Expected { runs }
    }
  }
}

fn expect_shown(tab: BrowserTab, expected: Expected) {
  runs = expected.runs
  expect tab.stored(:local, "plan") == json.encode(on_sample(runs))
  expect tab.is_disabled("Undo") == expected.earlier.is_empty()
  expect names(tab) == runs.map(run => run.name)
  expect hours(tab) == runs.map(run => night.span(run.start, run.end()))
  expect waits(tab) == runs.filter_map(run => "{run.name} after {runs[try run.waits_for].name}")
  if expected.choice is some(index) {
    expect tab.texts(css("#waits-for option"))
      == ["Nothing"] + model.offered(runs, index).map(first => runs[first].name)
    expect tab.value("Waits for") == (runs[index].waits_for.map(first => "{first}") else "")
    expect chosen(tab) == [runs[index].name]
    expect helpers.underlined(tab)
      == fitting_starts(runs, sample_services, index).map(start => night.clock(start))
  } else {
    expect tab.count(css(".chosen, .underline")) == 0
  }

  found = find_clashes(runs, sample_services)
  said = sentences(tab)
  expect said.size == found.size and tab.count(css(".clash-band")) == found.size
  for i, clash in found {
    minutes = "from {night.clock(clash.from)} to {night.clock(clash.to)}."
    expect said[i].ends_with("{clash.service.name} past its ceiling {minutes}")
    for run in runs { expect said[i].contains(run.name) == clash.involves(run) }

    band = ".clash-band[x='{clash.from}'][width='{clash.to - clash.from}']"
    expect tab.count(css("#service-{clash.service.id} {band}")) == 1
  }

  for i, run in runs {
    expect tab.count(css(".lane:nth-child({i + 1}) .clash-part"))
      == found.count(clash => clash.involves(run))
  }
}

test "after any steps, the page shows and saves what a plain list holds" (
  seeds: [Seed; 4],
  steps: [Step; 10],
) {
  set_time_limit(120s)
  runs =
    List.filled_by(seeds.size, i => Run { ..seeds[i].run(sample.sample_system), name: "Run {i}" })
  tab = open_with(runs)
  var expected = Expected { runs }

  // Few random nights would have a wait to try, so Run 1 asks for one first.
  for step in [Step.pick(1), :wait_for(0), :pick(0)] { take_step(step, tab, edit expected) }
  for step in steps {
    take_step(step, tab, edit expected)
    expect_shown(tab, expected)
  }
}

test "a drag isn't saved until it's dropped, and its marks go if it's given up" {
  tab = open_with([heavy, other])
  pull(tab, "Start of Other", minutes: 180)
  expect sentences(tab).size == 1
  expect tab.stored(:local, "plan") == json.encode(on_sample([heavy, other]))
  tab.press("escape")
  expect_shown(tab, Expected { runs: [heavy, other], choice: 1 })
}
