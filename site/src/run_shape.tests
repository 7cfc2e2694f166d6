import test_tabs { css }
import ./helpers { choose_heavy, heavy, hours, open_with, other, pull, sentences, underlined }
import ./run { Run }

with test_tabs

test "a run follows the pointer, and a clash shows before it's dropped" {
  tab = open_with([heavy, other])
  pull(tab, "Start of Other", minutes: 181)
  expect hours(tab) == ["01:20–02:20", "01:00–02:00"]
  expect sentences(tab) == ["Heavy and Other push Database past its ceiling from 01:20 to 02:00."]
  tab.pointer_up()
  tab.reload()
  expect hours(tab) == ["01:20–02:20", "01:00–02:00"]
}

test "a drop on the last underline is clear, and one step further isn't" {
  tab = open_with([heavy, other])
  pull(tab, "Start of Other", minutes: 150)
  tab.pointer_up()
  expect underlined(tab).has("00:30") and not underlined(tab).has("00:35")
  expect hours(tab) == ["01:20–02:20", "00:30–01:30"] and sentences(tab) == []
  pull(tab, "Start of Other", minutes: 5)
  tab.pointer_up()
  expect hours(tab) == ["01:20–02:20", "00:35–01:35"] and sentences(tab).size == 1
}

test "a run can't be dragged out of the night, and stays put once it's let go" {
  tab = open_with([heavy])
  pull(tab, "Start of Heavy", minutes: 300)
  tab.pointer_up()
  tab.hover("Start of Heavy")
  expect hours(tab) == ["05:00–06:00"]
}

test "the handles set the ramp, the hold and the peak" {
  tab = choose_heavy([heavy])
  pull(tab, css(".handle.ramp"), minutes: 10)
  tab.pointer_up()
  pull(tab, css(".handle.hold"), minutes: 15)
  tab.pointer_up()
  pull(tab, css(".handle.peak"), pixels_down: 20.0)
  tab.pointer_up()
  expect tab.attribute(css(".profile"), "points") == "200,0 200,0 220,550 275,550 295,0 295,0"
}

test "the keys move the run that has the focus" {
  tab = open_with([heavy, other])
  tab.press_in("Start of Heavy", "right")
  expect hours(tab) == ["01:25–02:25", "22:00–23:00"]
  tab.press("shift+left")
  expect hours(tab)[0] == "00:55–01:55"
  tab.press("end")
  tab.press("right")
  expect hours(tab)[0] == "05:00–06:00"
  tab.press("home")
  tab.press("left")
  expect hours(tab) == ["22:00–23:00", "22:00–23:00"]
}

test "a run is dragged through a full night" {
  runs = List.filled_by(16, i => Run {
    name: "Run {i}",
    target: i % 3,
    start: 20 * i,
    ramp: 35,
    peak: 400,
    hold: 60,
  })

  tab = open_with(runs)
  pull(tab, "Start of Run 1", minutes: 100)
  expect hours(tab)[..3] == ["22:00–00:10", "00:00–02:10", "22:40–00:50"]
}

test "the underlines follow a handle before it's let go" {
  tab = choose_heavy([heavy])
  pull(tab, css(".handle.hold"), minutes: 30)
  expect underlined(tab).last() == "04:30"
}
