// What a wait does to the run that waits, and to where runs fit. pushes.tests has the pushes.
import test_tabs { css }
import ./helpers {
  after_other, choose_heavy, enter, fit_summary, heavy, hours, names, open_with,
  open_with_spike_waiting, other, pick_from_more, picked, pull, underlined, waits,
}
import ./run { Run }
import ./sample

with test_tabs

test "a waiting run's lane and its line in the schedule name the run that it waits for" {
  tab = open_with([after_other, other])
  expect tab.texts(css(".lane .caption"))
    == ["Heavy Database · 01:20–02:20 after Other", "Other Database · 22:00–23:00"]
  pick_from_more(tab, "Copy the schedule")
  expect tab.copied() == """
    22:00–23:00 Other: 750 req/s at Database, ramp 10 min, hold 40 min
    01:20–02:20 Heavy: 750 req/s at Database, ramp 10 min, hold 40 min, after Other

    No clashes
    """
}

test "a wait follows its run when others are removed, and ends when that one is" {
  spare = Run { ..other, name: "Spare", start: 400 }
  tab = open_with([spare, Run { ..heavy, waits_for: 2 }, other, Run { ..spare, name: "Last" }])
  for removed in ["Last", "Spare"] {
    tab.press_in("Start of {removed}", "delete")
    expect waits(tab) == ["Heavy after Other"]
  }

  tab.press_in("Start of Other", "delete")
  expect waits(tab) == [] and hours(tab) == ["01:20–02:20"]
  tab.click("Undo")
  expect waits(tab) == ["Heavy after Other"]
}

test "a waiting run that's moved earlier stops at the other's end" {
  set_time_limit(120s)
  tab = choose_heavy([after_other, other])
  match each("drag", "key", "slider") {
    "drag" => pull(tab, "Start of Heavy", minutes: -180)
    "key" => tab.press_in("Start of Heavy", "home")
    else => tab.type("Start", "20")
  }

  expect hours(tab) == ["23:00–00:00", "22:00–23:00"] and tab.value("Start") == "60"
  expect tab.attribute("Start of Heavy", "aria-valuemin") == "60"
}

test "no start is underlined that a wait would stop, or that would push another run" {
  set_time_limit(120s)
  tab = choose_heavy([Run { ..after_other, peak: 10 }, Run { ..other, start: 60, peak: 10 }])
  expect fit_summary(tab) == "Fits if it starts 00:00–05:00."
  tab.click("Choose Other")
  expect fit_summary(tab) == "Fits if it starts 22:00–00:20."
  for start in underlined(tab) {
    tab.click("Start at {start}")
    expect hours(tab)[1].starts_with(start) and hours(tab)[0] == "01:20–02:20"
  }

  expect tab.is_disabled("Later fit")
}

test "a card's button, the F key and a duplicate pass over a nearer start that's too early" {
  early = Run { ..other, start: 140, target: sample.cache }
  tab = choose_heavy([after_other, early, Run { ..heavy, name: "Blocker", start: 220 }])
  way = each("button", "f", "d")
  if way == "button" { tab.click("Move Heavy to 02:30") } else { tab.press(way) }
  expect hours(tab)[if way == "d" { 3 } else { 0 }] == "02:30–03:30"
}

test "a duplicate waits for what its original does, and nothing waits for it" {
  tab = open_with([after_other, other])
  for name in ["Heavy", "Other"] { tab.press_in("Start of {name}", "d") }
  expect waits(tab) == ["Heavy after Other", "Heavy 2 after Other"] and names(tab).size == 4
}

test "a wait outlasts a removal, a rename and a duplicate" {
  tab = open_with_spike_waiting()
  tab.press_in("Start of Browse soak", "delete")
  tab.click("Choose Catalog crawl")
  enter(tab, "Name", "Warm-up")
  tab.press_in("Start of Search spike", "d")
  expect waits(tab) == ["Search spike after Warm-up", "Search spike 2 after Warm-up"]
  expect picked(tab) == ["Warm-up"]

  var before = hours(tab)
  _ = before.remove(1)
  tab.press_in("Start of Warm-up", "delete")
  expect hours(tab) == before and waits(tab) == []
}
