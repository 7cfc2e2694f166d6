// A slide is one change from press to release, wherever the cursor was.
import test_tabs { BrowserTab, open_tab }
import ./dials { Dial }
import ./helpers { fit_summary, hours, names, open_in_chromium, open_waiting_plan }

with test_tabs

const knob_width = 16.0

// Where a value is on a slider's track.
fn place_of(tab: BrowserTab, dial: Dial, value: Int) -> (F64, F64) {
  box = tab.bounding_box(dial.label)
  part = F64(value - dial.least) / F64(dial.most - dial.least)
  (knob_width / 2.0 + part * (box.width - knob_width), box.height / 2.0)
}

fn point_at_value(tab: BrowserTab, dial: Dial, value: Int) {
  (x, y) = place_of(tab, dial, value)
  tab.point_at(dial.label, x, y)
}

test "a slide from the track to an underline moves no other run, with the cursor in a field" {
  set_time_limit(120s)
  tab = open_waiting_plan()
  tab.click("Edit the system")
  tab.click(each("Name", "Hold in min", "Ceiling of Database"))
  point_at_value(tab, :start, 260)
  tab.pointer_down()
  expect hours(tab)[2..4] == ["02:20–04:40", "04:40–05:10"]
  expect fit_summary(tab) == "Fits if it starts 00:40–01:10."
  point_at_value(tab, :start, 180)
  tab.pointer_up()
  for shown in [tab, open_tab("/")] { expect hours(shown)[2..4] == ["01:00–03:20", "03:30–04:00"] }
  tab.click("Undo")
  expect hours(tab)[2..4] == ["01:10–03:30", "03:30–04:00"]
}

test "Escape takes back a slide from the track, but not a name that was typed before it" {
  set_time_limit(120s)
  tab = open_in_chromium()
  tab.type("Name", "Rush")
  point_at_value(tab, :peak, 1400)
  tab.pointer_down()
  expect tab.value("Peak in req/s") == "1,400"
  tab.press("escape")
  tab.pointer_up()
  expect names(tab)[1] == "Rush" and tab.value("Peak in req/s") == "780"
  tab.reload()
  expect names(tab)[1] == "Rush" and tab.value("Peak in req/s") == "780"
}
