// An arrow moves the run whose shape has the focus, so that has to be the chosen one.
import test_tabs { BrowserTab, css }
import ./helpers { chosen, heavy, hours, names, open_in_chromium, open_with, other }
import ./run { Run }

with test_tabs

type Step = go_to(u8) | nudge | duplicate | delete | escape | undo | redo

test "the keys on a run's shape stay with the chosen run, whatever chose it" (steps: [Step; 8]) {
  set_time_limit(120s)
  tab = open_with([heavy, other])

  // Few random steps would leave a change to another run to undo.
  tab.press_in("Start of Heavy", "right")
  tab.focus("Start of Other")
  for step in steps {
    was_on_shape = tab.count(css(".run:focus")) == 1
    match step {
      :go_to(number) => {
        lanes = names(tab)
        if not lanes.is_empty() { tab.focus("Start of {lanes[Int(number) % lanes.size]}") }
      }
      :nudge => tab.press("right")
      :duplicate => tab.press("d")
      :delete => tab.press("delete")
      :escape => tab.press("escape")
      :undo => tab.press("ctrl+z")
      :redo => tab.press("ctrl+shift+z")
    }

    if was_on_shape { expect tab.count(css(".lane.chosen .run:not(:focus)")) == 0 }
  }
}

test "the keys on a run's shape go to the run that a finger chooses" {
  set_time_limit(120s)
  tab = open_with([heavy, other])
  tab.focus("Start of Heavy")
  tab.finger_down("Start of Other", 30.0, 28.0)
  tab.finger_move(css(".lane:last-child .track"), 200.0, 28.0)
  tab.finger_up()
  tab.press("home")
  expect hours(tab) == ["01:20–02:20", "22:00–23:00"]
}

test "after Ctrl+Z, an arrow moves the run that it chose" {
  set_time_limit(120s)
  tab = open_in_chromium()
  tab.click("Start of Checkout rush")
  tab.press("right")
  tab.click("Start of Search spike")
  for key in ["ctrl+z", "right"] { tab.press(key) }
  expect chosen(tab) == ["Checkout rush"]
  expect hours(tab)[1] == "23:45–00:55" and hours(tab)[3] == "01:40–02:10"
}

test "the focus follows the choice when Undo removes the shape that had it, or Redo restores it" {
  set_time_limit(120s)
  tab = open_in_chromium()
  tab.click("Start of Search spike")
  for key in ["d", "ctrl+z"] { tab.press(key) }
  expect tab.is_focused("Start of Search spike")
  tab.press("ctrl+shift+z")
  expect tab.is_focused("Start of Search spike 2")
}

// The focus is on the last of 16 runs, and the lanes have scrolled to it. The first has been moved.
fn open_scrolled_lanes() -> BrowserTab {
  tab = open_with(List.filled_by(16, i => Run { ..heavy, name: "Run {i}" }))
  tab.resize(1366, 768)
  tab.press_in("Start of Run 0", "right")
  tab.focus("Start of Run 15")
  tab
}

test "the lanes scroll to the run that Undo gives the focus to" {
  set_time_limit(120s)
  tab = open_scrolled_lanes()
  top = tab.bounding_box(css(".lanes ul")).y
  expect tab.bounding_box("Start of Run 0").y < top
  tab.press("ctrl+z")
  expect tab.is_focused("Start of Run 0") and tab.bounding_box("Start of Run 0").y >= top
}

test "the lanes don't scroll under a finger that takes the focus to a half-hidden run" {
  set_time_limit(120s)
  tab = open_scrolled_lanes()
  (lanes, shape) = (css(".lanes ul"), "Start of Run 4")
  tab.scroll_by(lanes, 0.0, tab.bounding_box(shape).y + 15.0 - tab.bounding_box(lanes).y)
  (before, frame) = (tab.bounding_box(shape), tab.bounding_box(lanes))
  expect before.y < frame.y

  // A step that named the shape would scroll to it first.
  tab.finger_down(lanes, before.x - frame.x + 30.0, before.y - frame.y + 28.0)
  expect tab.is_focused(shape) and tab.bounding_box(shape) == before
}
