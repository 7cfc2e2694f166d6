// How a drag of a run or a handle begins and ends. run_shape.tests has what it does on the way.
import json
import test_tabs { BrowserTab, css }
import ./endings { Ending, expect_clean_ending, saved_settings, settings }
import ./helpers { choose_heavy, heavy, hours, on_sample, open_with, other, pull }

with test_tabs

test "however a drag ends, it's either saved or taken back, and it's over" {
  set_time_limit(120s)
  tab = choose_heavy([heavy])
  part = each("Start of Heavy", css(".handle.hold"))
  expect_clean_ending(tab, part, tab.bounding_box(part).width / 2.0, each(Ending.all))
}

test "a whole drag is one step to undo, and a press that moves nothing is none" {
  tab = open_with([heavy])
  tab.click("Start of Heavy")
  expect tab.is_disabled("Undo")
  pull(tab, "Start of Heavy", minutes: 60)
  tab.point_at("Start of Heavy", 200.0, 5.0)
  tab.pointer_up()
  tab.press("ctrl+z")
  expect tab.is_disabled("Undo")
  tab.reload()
  expect hours(tab) == ["01:20–02:20"]
}

test "Escape puts a dragged run back, and the pointer no longer moves it" {
  tab = open_with([heavy])
  pull(tab, "Start of Heavy", minutes: 60)
  tab.press("escape")
  tab.point_at("Start of Heavy", 200.0, 5.0)
  tab.pointer_up()
  expect hours(tab) == ["01:20–02:20"]
}

fn drag_other_by_finger(tab: BrowserTab) {
  tab.finger_down("Start of Other", 30.0, 28.0)
  tab.finger_move(css(".lane:last-child .track"), 400.0, 28.0)
  expect hours(tab)[1] != "22:00–23:00"
}

test "a touch that's interrupted changes nothing" {
  tab = open_with([heavy, other])
  drag_other_by_finger(tab)
  tab.cancel_touch()
  expect hours(tab) == ["01:20–02:20", "22:00–23:00"]
}

test "a finger never moves the run that another has taken" {
  tab = open_with([heavy, other])
  drag_other_by_finger(tab)
  tab.finger_down("Start of Heavy", 30.0, 28.0, finger: 2)
  tab.finger_move(css(".lane:last-child .track"), 500.0, 28.0)
  tab.finger_up()
  tab.finger_up(finger: 2)
  expect hours(tab)[0] == "01:20–02:20"
}

test "a right click doesn't take hold of a run" {
  tab = open_with([heavy])
  tab.right_click("Start of Heavy")
  tab.point_at("Start of Heavy", 5.0, 30.0)
  expect hours(tab) == ["01:20–02:20"]
}

// A test's right click lets go at once, so its hold would only show by ending another's.
test "a right click doesn't take a run from the finger that's dragging it" {
  tab = open_with([heavy, other])
  drag_other_by_finger(tab)
  tab.right_click("Start of Other")
  expect tab.is_disabled("Undo")
  tab.cancel_touch()
  expect hours(tab) == ["01:20–02:20", "22:00–23:00"]
}

test "a change from another tab ends a drag" {
  tab = open_with([heavy, other])
  pull(tab, "Start of Heavy", minutes: 60)
  tab.store(:local, "plan", json.encode(on_sample([other])))
  tab.point_at(css(".lane .track"), 500.0, 5.0)
  tab.pointer_up()
  expect hours(tab) == ["22:00–23:00"]
}

test "a drag doesn't pass to the run that takes a deleted one's lane" {
  tab = open_with([heavy, other])
  pull(tab, "Start of Heavy", minutes: 60)
  tab.press("delete")
  tab.point_at(css(".lane .track"), 500.0, 5.0)
  tab.pointer_up()
  expect hours(tab) == ["22:00–23:00"]
}

test "a drag doesn't pass to a duplicate that's made in the middle of it" {
  tab = open_with([heavy])
  pull(tab, "Start of Heavy", minutes: 60)
  tab.press("d")
  tab.point_at(css(".lane:first-child .track"), 100.0, 5.0)
  tab.pointer_up()
  expect hours(tab) == ["02:20–03:20", "01:30–02:30"]
}

// When the browser's own menu takes the release, all that the page hears is that it lost the
// pointer.
test "a run stops following a mouse whose release the page never heard" {
  tab = choose_heavy([heavy])
  pull(tab, "Start of Heavy", minutes: 30)
  tab.fire_event("Start of Heavy", "lostpointercapture")
  tab.point_at("Start of Heavy", 5.0, 30.0)
  expect hours(tab) == ["01:50–02:50"] and tab.is_enabled("Undo")
}

// The sliders are the browser's own, and end such a slide by themselves.
test "whatever part of a run is held, losing the pointer saves what's on show" {
  set_time_limit(120s)
  tab = choose_heavy([heavy])
  before = settings(tab)
  part = each(".run", ".handle.ramp", ".handle.peak", ".handle.hold")
  pull(tab, css(part), minutes: 10, pixels_down: 5.0)
  shown = settings(tab)
  tab.fire_event("Start of Heavy", "lostpointercapture")
  tab.point_at("Start of Heavy", 5.0, 30.0)
  expect shown != before and settings(tab) == shown and saved_settings() == shown
}
