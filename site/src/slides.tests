// How a slide begins and ends. It's one change from press to release, wherever the cursor was.
import test_tabs { open_tab }
import ./dials { Dial }
import ./endings { Ending, expect_clean_ending }
import ./helpers {
  choose_awaited_crawl, choose_heavy, fit_summary, heavy, hours, names, open_in_chromium, open_with,
  other, place_of, slide, slide_finger, slide_finger_on, slide_on, use_chromium,
}

with test_tabs

test "however a slide ends, it's either saved or taken back, and it's over" {
  set_time_limit(120s)
  tab = choose_heavy([heavy])
  dial = each(Dial.start, Dial.ramp)
  (knob, _) = place_of(tab, dial, dial.read(heavy))
  expect_clean_ending(tab, dial.label, knob, each(Ending.all))
}

test "a slide from the track to an underline moves no other run, with the cursor in a field" {
  set_time_limit(120s)
  tab = choose_awaited_crawl()
  tab.click("Edit the system")
  tab.click(each("Name", "Hold in min", "Ceiling of Database"))
  slide(tab, :start, [260])
  expect hours(tab)[2..4] == ["02:20–04:40", "04:40–05:10"]
  expect fit_summary(tab) == "Fits if it starts 00:40–01:10."
  slide_on(tab, :start, 180)
  tab.pointer_up()
  for shown in [tab, open_tab("/")] { expect hours(shown)[2..4] == ["01:00–03:20", "03:30–04:00"] }
  tab.click("Undo")
  expect hours(tab)[2..4] == ["01:10–03:30", "03:30–04:00"]
}

test "Escape takes back a slide from the track, but not a name that was typed before it" {
  set_time_limit(120s)
  tab = open_in_chromium()
  tab.type("Name", "Rush")
  slide(tab, :peak, [1400])
  expect tab.value("Peak in req/s") == "1,400"
  tab.press("escape")
  tab.pointer_up()
  expect names(tab)[1] == "Rush" and tab.value("Peak in req/s") == "780"
  tab.reload()
  expect names(tab)[1] == "Rush" and tab.value("Peak in req/s") == "780"
}

test "an interrupted slide doesn't take back a name that was typed before it" {
  tab = choose_heavy([heavy])
  tab.type("Name", "Light")
  slide_finger(tab, :start, heavy.start, 290)
  tab.cancel_touch()
  expect names(tab) == ["Light"] and hours(tab) == ["01:20–02:20"]
}

test "a slide that's interrupted changes nothing" {
  tab = choose_heavy([heavy])
  slide_finger(tab, :start, heavy.start, 290)
  expect hours(tab) == ["02:50–03:50"]
  tab.cancel_touch()
  expect hours(tab) == ["01:20–02:20"]
}

test "Escape puts a slider back, and the pointer no longer moves it" {
  tab = choose_heavy([heavy])
  slide(tab, :start, [240, 300])
  tab.press("escape")
  slide_on(tab, :start, 390)
  tab.pointer_up()
  expect hours(tab) == ["01:20–02:20"]
}

test "a slider that's dragged past its limit is still saved, as one step to undo" {
  tab = choose_heavy([heavy])
  slide(tab, :start, [heavy.start, 290, 460, 480])
  tab.pointer_up()
  expect hours(open_tab("/")) == ["05:00–06:00"]
  tab.click("Undo")
  expect hours(tab) == ["01:20–02:20"]
}

test "a slider that a key sends past its limit is still saved" {
  tab = choose_heavy([heavy])
  use_chromium(tab)
  tab.press_in("Start", "end")
  tab.reload()
  expect hours(tab) == ["05:00–06:00"]
}

test "a slider that's held doesn't go on to move a run that a key adds" {
  tab = choose_heavy([heavy])
  slide(tab, :start, [heavy.start, 240])
  tab.press("d")
  slide_on(tab, :start, 390)
  tab.pointer_up()
  expect hours(tab) == ["02:00–03:00", "01:10–02:10"]
}

test "a slider that's held doesn't go on to move a run that Undo puts back in the same lane" {
  tab = open_with([other, heavy])
  tab.press_in("Start of Other", "delete")
  tab.click("Choose Heavy")
  slide(tab, :start, [heavy.start])
  tab.press("ctrl+z")
  slide_on(tab, :start, 390)
  tab.pointer_up()
  expect tab.value("Name") == "Other" and hours(tab) == ["22:00–23:00", "01:20–02:20"]
}

test "a slider that's held doesn't go on to move a run that a second finger chooses" {
  tab = choose_heavy([heavy, other])
  slide_finger(tab, :start, heavy.start, 290)
  expect hours(tab)[0] == "02:50–03:50"

  tab.finger_down("Start of Other", 30.0, 28.0, finger: 2)
  tab.finger_up(finger: 2)
  slide_finger_on(tab, :start, 390)
  tab.finger_up()
  expect tab.value("Name") == "Other" and hours(tab) == ["02:50–03:50", "22:00–23:00"]
}
