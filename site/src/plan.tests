import ./clashes { Clash, find_clashes }
import ./helpers { on_sample, sample_service, sample_services }
import ./sample { sample_plan }

const new_run = sample_plan.new_run()

test "the sample has a long clash and a brief one, and two moves clear it" {
  var plan = sample_plan
  expect find_clashes(plan.runs, sample_services) == [
    Clash { service: sample_service(sample.database), from: 112, to: 158 },
    Clash { service: sample_service(sample.catalog), from: 232, to: 241 },
  ]
  for index in [1, 3] {
    plan.adjust(index, :start, plan.nearest_fit(index) else panic("no fit"))
  }

  expect find_clashes(plan.runs, sample_services) == []
}

test "the nearest fit may be either way or where the run is, and a tie goes to the earlier" {
  // Another run like this one fits up to minute 165, and from minute 235.
  fixed = Run { ..new_run, start: 200 }
  for (start, nearest) in [(100, 100), (195, 165), (200, 165), (205, 235)] {
    expect on_sample([fixed, Run { ..new_run, start }]).nearest_fit(1) == nearest
  }
}

test "a run is added at the nearest start that fits, under a name of its own" {
  var plan = on_sample([new_run])
  plan.add(new_run)
  expect plan.runs == [new_run, Run { ..new_run, name: "New run 2", start: 35 }]
}

test "a run that fits nowhere is added where it is" {
  var plan = on_sample([])
  huge = Run { ..new_run, start: 50, peak: 1500 }
  plan.add(huge)
  expect plan.runs == [huge]
}

test "names are trimmed, never blank and never shared" {
  var plan = sample_plan
  plan.rename(0, "  Warm-up ")
  plan.rename(1, "   ")
  plan.rename(2, "WARM-UP")
  plan.rename(3, "Search spike")
  expect plan.runs[..4].map(run => run.name)
    == ["Warm-up", "Checkout rush", "WARM-UP 2", "Search spike"]
}

test "names that differ only in the spaces inside them count as the same" {
  var plan = sample_plan
  plan.rename(0, "Search  spike")
  expect plan.runs[0].name == "Search  spike 2"
}

fn mended(names: [Str]) -> List<Text> {
  on_sample(names.map(name => Run { ..new_run, name })).named_apart().runs.map(run => run.name)
}

test "in a saved plan, only a name that's blank or repeats an earlier one is changed" {
  expect mended([]) == []
  expect mended(["Heavy", "HEAVY", "Heavy"]) == ["Heavy", "HEAVY 2", "Heavy 3"]
  expect mended(["Heavy", "Heavy", "Heavy 2"]) == ["Heavy", "Heavy 3", "Heavy 2"]
  expect mended(["", " ", "Unnamed run"]) == ["Unnamed run 2", "Unnamed run 3", "Unnamed run"]
}

test "a saved run that goes past morning is refused" {
  saved = json.encode(on_sample([new_run]))
  expect json.try_decode<Plan>(saved) == on_sample([new_run])
  expect json.try_decode<Plan>(saved.replace(`"start":0`, `"start":425`)) is none
}

test "names that differ only in a kind of space, or by an unseen character, count as the same" {
  pasted = each(
    "Index\u{a0}rebuild",
    "Index \u{202f}rebuild",
    "Index\u{3000}rebuild",
    "Index rebuild\u{200b}",
    "Index \u{200b} rebuild",
    "Index re\u{ad}build",
    "\u{200e}Index rebuild",
  )
  expect mended(["Index rebuild", pasted]) == ["Index rebuild", "{pasted} 2"]
}

test "a name with nothing to see in it is blank" {
  expect mended([each("\u{200b}", "\u{3164}", "\u{2060}\u{a0}\u{200d}")]) == ["Unnamed run"]
}
