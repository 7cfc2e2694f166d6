import test_tabs { BrowserTab, css, open_tab }
import ./helpers {
  choose_heavy, fit_summary, heavy, hours, names, open_with, other, pick_from_more, pull, sentences,
  underlined, waits,
}
import ./run { Run }
import ./sample

with test_tabs

// It runs from 01:20 to 02:20, and Other from 22:00 to 23:00.
const after_other = Run { ..heavy, waits_for: 1 }

test "a waiting run's lane and its line in the schedule name the run that it waits for" {
  tab = open_with([after_other, other])
  expect tab.texts(css(".lane .caption"))
    == ["Heavy Database · 01:20–02:20 after Other", "Other Database · 22:00–23:00"]
  pick_from_more(tab, "Copy the schedule")
  expect tab.copied() == """
    22:00–23:00 Other: 750 req/s at Database, ramp 10 min, hold 40 min
    01:20–02:20 Heavy: 750 req/s at Database, ramp 10 min, hold 40 min, after Other

    No clashes
    """
}

test "a wait follows its run when others are removed, and ends when that one is" {
  spare = Run { ..other, name: "Spare", start: 400 }
  tab = open_with([spare, Run { ..heavy, waits_for: 2 }, other, Run { ..spare, name: "Last" }])
  for removed in ["Last", "Spare"] {
    tab.press_in("Start of {removed}", "delete")
    expect waits(tab) == ["Heavy after Other"]
  }

  tab.press_in("Start of Other", "delete")
  expect waits(tab) == [] and hours(tab) == ["01:20–02:20"]
  tab.click("Undo")
  expect waits(tab) == ["Heavy after Other"]
}

test "a waiting run that's moved earlier stops at the other's end" {
  set_time_limit(120s)
  tab = choose_heavy([after_other, other])
  match each("drag", "key", "slider") {
    "drag" => pull(tab, "Start of Heavy", minutes: -180)
    "key" => tab.press_in("Start of Heavy", "home")
    else => tab.type("Start", "20")
  }

  expect hours(tab) == ["23:00–00:00", "22:00–23:00"] and tab.value("Start") == "60"
  expect tab.attribute("Start of Heavy", "aria-valuemin") == "60"
}

test "a run that moves or grows pushes only those that wait for it, as one step to undo" {
  soon = Run { ..after_other, name: "Soon", start: 70, peak: 10 }
  tab = open_with([after_other, other, soon, Run { ..soon, name: "Free", waits_for: none }])
  before = hours(tab)
  tab.click("Choose Other")
  (dial, value) = each(("Start", "30"), ("Ramp", "25"), ("Hold", "70"))
  tab.type(dial, value)
  expect hours(tab)[1].ends_with("23:30") and hours(tab)[0] == before[0]
  expect hours(tab)[2..] == ["23:30–00:30", "23:10–00:10"]
  tab.click("Undo")
  expect hours(tab) == before and tab.is_disabled("Undo")
}

test "it pushes them even into a clash, stops where the longest meets morning, and pulls none" {
  tab = open_with([after_other, other, Run { ..after_other, name: "Long", start: 300, hold: 100 }])
  expect sentences(tab) == []
  tab.press_in("Start of Other", "end")
  expect hours(tab) == ["04:00–05:00", "03:00–04:00", "04:00–06:00"] and sentences(tab).size == 1
  expect tab.attribute("Start of Other", "aria-valuemax") == "300"
  tab.press("home")
  expect hours(tab) == ["04:00–05:00", "22:00–23:00", "04:00–06:00"]
}

test "no start is underlined that a wait would stop, or that would push another run" {
  set_time_limit(120s)
  tab = choose_heavy([Run { ..after_other, peak: 10 }, Run { ..other, start: 60, peak: 10 }])
  expect fit_summary(tab) == "Fits if it starts 00:00–05:00."
  tab.click("Choose Other")
  expect fit_summary(tab) == "Fits if it starts 22:00–00:20."
  for start in underlined(tab) {
    tab.click("Start at {start}")
    expect hours(tab)[1].starts_with(start) and hours(tab)[0] == "01:20–02:20"
  }

  expect tab.is_disabled("Later fit")
}

test "a card's button, the F key and a duplicate pass over a nearer start that's too early" {
  early = Run { ..other, start: 140, target: sample.cache }
  tab = choose_heavy([after_other, early, Run { ..heavy, name: "Blocker", start: 220 }])
  way = each("button", "f", "d")
  if way == "button" { tab.click("Move Heavy to 02:30") } else { tab.press(way) }
  expect hours(tab)[if way == "d" { 3 } else { 0 }] == "02:30–03:30"
}

test "a duplicate waits for what its original does, and nothing waits for it" {
  tab = open_with([after_other, other])
  for name in ["Heavy", "Other"] { tab.press_in("Start of {name}", "d") }
  expect waits(tab) == ["Heavy after Other", "Heavy 2 after Other"] and names(tab).size == 4
}

// Heavy waits for Other, and starts as it ends.
fn back_to_back() -> BrowserTab {
  tab = open_with([Run { ..after_other, start: 120 }, Run { ..other, start: 60 }])
  tab.click("Choose Other")
  tab
}

test "going back during one drag or slide takes its push back, but pulls no further" {
  set_time_limit(120s)
  tab = back_to_back()
  control = each("Start of Other", css(".handle.hold"), css(".handle.ramp"), "Start", "Hold")
  pull(tab, control, minutes: 30)
  expect not hours(tab)[0].starts_with("00:00")
  tab.point_at(css("h1"), 1.0, 1.0)
  expect hours(tab)[0] == "00:00–01:00" and not hours(tab)[1].ends_with("00:00")
  tab.pointer_up()
  expect hours(open_tab("/"))[0] == "00:00–01:00"
}

test "so does going back during one typing" {
  tab = back_to_back()
  tab.type("Hold in min", "100")
  expect hours(tab) == ["01:00–02:00", "23:00–01:00"]
  tab.press("backspace")
  expect hours(tab) == ["00:00–01:00", "23:00–23:30"]
}

test "a drag's own push makes no room for underlines until it's dropped" {
  tab = back_to_back()
  pull(tab, "Start of Other", minutes: 60)
  expect hours(tab) == ["01:00–02:00", "00:00–01:00"]
  expect fit_summary(tab) == "Fits if it starts 22:00–23:00."
  if each(true, false) {
    tab.pointer_up()
    expect fit_summary(tab) == "Fits if it starts 22:00–00:00."
  } else {
    tab.press("f")
    expect hours(tab) == ["00:00–01:00", "23:00–00:00"]
  }
}

// A finger can press an underline without taking the focus from a field.
test "a move doesn't take back a push that was typed before it" {
  tab = back_to_back()
  tab.type("Hold in min", "100")
  tab.fire_event("Start at 22:00", "click")
  expect hours(tab) == ["01:00–02:00", "22:00–00:00"]
}
