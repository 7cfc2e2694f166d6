// A run that moves or grows pushes those that wait for it.
import test_tabs { BrowserTab, css, open_tab }
import ./helpers {
  after_other, enter, fit_summary, hours, make_wait, open_with, open_with_spike_waiting, other,
  picked, pull, sentences, waits,
}
import ./run { Run }

with test_tabs

test "a run that moves or grows pushes only those that wait for it, as one step to undo" {
  soon = Run { ..after_other, name: "Soon", start: 70, peak: 10 }
  tab = open_with([after_other, other, soon, Run { ..soon, name: "Free", waits_for: none }])
  before = hours(tab)
  tab.click("Choose Other")
  (dial, value) = each(("Start", "30"), ("Ramp", "25"), ("Hold", "70"))
  tab.type(dial, value)
  expect hours(tab)[1].ends_with("23:30") and hours(tab)[0] == before[0]
  expect hours(tab)[2..] == ["23:30–00:30", "23:10–00:10"]
  tab.click("Undo")
  expect hours(tab) == before and tab.is_disabled("Undo")
}

test "a run pushes others even into a clash, stops where one meets morning, and pulls none" {
  tab = open_with([after_other, other, Run { ..after_other, name: "Long", start: 300, hold: 100 }])
  expect sentences(tab) == []
  tab.press_in("Start of Other", "end")
  expect hours(tab) == ["04:00–05:00", "03:00–04:00", "04:00–06:00"] and sentences(tab).size == 1
  expect tab.attribute("Start of Other", "aria-valuemax") == "300"
  tab.press("home")
  expect hours(tab) == ["04:00–05:00", "22:00–23:00", "04:00–06:00"]
}

test "a longer hold pushes a waiting run, a shorter one doesn't pull it, and each is one Undo" {
  tab = open_with_spike_waiting()
  tab.click("Choose Catalog crawl")
  enter(tab, "Hold in min", "60")
  expect hours(tab)[2..4] == ["01:10–04:10", "04:10–04:40"]
  enter(tab, "Hold in min", "20")
  expect hours(tab)[2..4] == ["01:10–03:30", "04:10–04:40"]
  for _ in 0..2 { tab.click("Undo") }
  expect hours(tab)[2..4] == ["01:10–03:30", "03:30–04:00"] and waits(tab).size == 1
  tab.click("Undo")
  expect hours(tab)[3] == "01:40–02:10" and waits(tab) == [] and picked(tab) == ["Nothing"]
}

test "a hold stops where the longer of two waiting runs would pass morning" {
  tab = open_with_spike_waiting()
  make_wait(tab, "Refund batch", "Catalog crawl")
  expect hours(tab)[4] == "04:40–05:45"
  tab.click("Choose Catalog crawl")
  enter(tab, "Hold in min", "240")
  expect tab.value("Hold in min") == "105"
  expect hours(tab)[2..] == ["01:10–04:55", "04:55–05:25", "04:55–06:00"]
}

test "a push may make a clash, whose card says when its figures are for" {
  tab = open_tab("/")
  make_wait(tab, "Search spike", "Browse soak")
  tab.click("Choose Browse soak")
  enter(tab, "Hold in min", "160")
  expect hours(tab)[3] == "01:55–02:25"
  expect sentences(tab)[1]
    == "Catalog crawl and Search spike push Catalog past its ceiling from 02:03 to 02:20."
  expect tab.texts(css(".clash-card h4"))
    == ["Figures for 23:55, the highest point", "Figures for 02:10, the highest point"]
}

test "a drag pushes as it goes, takes that back as it returns, and is given up whole" {
  set_time_limit(120s)
  tab = open_tab("/")
  before = hours(tab)
  make_wait(tab, "Catalog crawl", "Checkout rush")
  expect hours(tab) == before

  pull(tab, "Start of Checkout rush", minutes: 40)
  expect hours(tab)[1..3] == ["00:20–01:30", "01:30–03:50"] and sentences(tab).size == 1
  expect sentences(tab)[0].ends_with("Database past its ceiling from 00:32 to 00:54.")

  // The pointer is at the middle of the run, which is 70 minutes long.
  width = tab.bounding_box("Start of Checkout rush").width
  tab.point_at("Start of Checkout rush", width * 25.0 / 70.0, 20.0)
  expect hours(tab)[1..3] == ["00:10–01:20", "01:20–03:40"]
  tab.press("escape")
  expect hours(tab) == before
}

// Heavy waits for Other, and starts as it ends.
fn back_to_back() -> BrowserTab {
  tab = open_with([Run { ..after_other, start: 120 }, Run { ..other, start: 60 }])
  tab.click("Choose Other")
  tab
}

test "going back during one drag or slide takes its push back, but pulls no further" {
  set_time_limit(120s)
  tab = back_to_back()
  control = each("Start of Other", css(".handle.hold"), css(".handle.ramp"), "Start", "Hold")
  pull(tab, control, minutes: 30)
  expect not hours(tab)[0].starts_with("00:00")
  tab.point_at(css("h1"), 1.0, 1.0)
  expect hours(tab)[0] == "00:00–01:00" and not hours(tab)[1].ends_with("00:00")
  tab.pointer_up()
  expect hours(open_tab("/"))[0] == "00:00–01:00"
}

test "going back during one typing takes its push back" {
  tab = back_to_back()
  tab.type("Hold in min", "100")
  expect hours(tab) == ["01:00–02:00", "23:00–01:00"]
  tab.press("backspace")
  expect hours(tab) == ["00:00–01:00", "23:00–23:30"]
}

test "a drag's own push makes no room for underlines until it's dropped" {
  tab = back_to_back()
  pull(tab, "Start of Other", minutes: 60)
  expect hours(tab) == ["01:00–02:00", "00:00–01:00"]
  expect fit_summary(tab) == "Fits if it starts 22:00–23:00."
  if each(true, false) {
    tab.pointer_up()
    expect fit_summary(tab) == "Fits if it starts 22:00–00:00."
  } else {
    tab.press("f")
    expect hours(tab) == ["00:00–01:00", "23:00–00:00"]
  }
}

// A finger can press an underline without taking the focus from a field.
test "a move doesn't take back a push that was typed before it" {
  tab = back_to_back()
  tab.type("Hold in min", "100")
  tab.fire_event("Start at 22:00", "click")
  expect hours(tab) == ["01:00–02:00", "22:00–00:00"]
}
