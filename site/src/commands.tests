import json
import test_tabs { open_tab }
import ./helpers {
  choose_heavy, heavy, hours, names, on_sample, open_with, other, pick_from_more, sentences,
}
import ./run { Run }

with test_tabs

test "an empty night says what to do, and a new run is chosen" {
  tab = open_with([])
  expect tab.is_visible("The night is empty. Add a run to begin.")
  tab.click("Add a run")
  tab.press("n")
  expect names(tab) == ["New run", "New run 2"] and tab.value("Name") == "New run 2"
  expect hours(tab) == ["22:00–23:00", "22:35–23:35"] and sentences(tab) == []
}

test "a duplicate goes where it fits" {
  tab = choose_heavy([heavy])
  tab.click("Duplicate")
  expect names(tab) == ["Heavy", "Heavy 2"] and hours(tab) == ["01:20–02:20", "00:30–01:30"]
}

test "a full night takes no more runs" {
  tab = open_with(List.filled(16, heavy))
  expect tab.is_disabled("The night is full") and tab.is_disabled("Duplicate")
  tab.press("n")
  tab.press("d")
  expect names(tab).size == 16
}

test "deleting twice removes one run, and Undo brings it back chosen" {
  tab = choose_heavy([heavy, other])
  tab.click("Remove")
  tab.press("delete")
  expect names(tab) == ["Other"]
  tab.click("Undo")
  expect names(tab) == ["Heavy", "Other"] and tab.value("Name") == "Heavy"
  tab.click("Redo")
  expect names(tab) == ["Other"] and tab.is_disabled("Redo")
}

test "Delete removes the run that the focus has moved to" {
  tab = choose_heavy([heavy, other])
  tab.press_in("Start of Other", "delete")
  expect names(tab) == ["Heavy"]
}

test "F moves the chosen run to its nearest fit, but is only a letter in a name" {
  tab = open_with([heavy, Run { ..other, start: 210 }])
  tab.type("Name", "find")
  expect hours(tab) == ["01:20–02:20", "01:30–02:30"]
  tab.press_in("Start of find", "f")
  expect hours(tab) == ["01:20–02:20", "02:10–03:10"]
}

test "starting over can be undone" {
  tab = open_with([heavy])
  pick_from_more(tab, "Restore the sample night")
  expect names(tab).size == 5
  pick_from_more(tab, "Remove every run")
  expect names(tab) == []
  tab.click("Undo")
  tab.click("Undo")
  expect names(tab) == ["Heavy"]
}

test "Undo never erases another tab's work" {
  first = open_with([])
  second = open_tab("/")
  first.click("Add a run")
  second.click("Add a run")
  expect names(first) == ["New run", "New run 2"] and first.is_disabled("Undo")
}

test "a tab that slept through another's change catches up before it's used" {
  tab = open_with([heavy])
  tab.hide()
  tab.store(:local, "plan", json.encode(on_sample([other])), is_heard: false)
  tab.show()
  tab.click("Add a run")
  expect names(tab) == ["Other", "New run"]
}

test "the page still works if the plan can't be read or saved" {
  tab = open_with([])
  tab.store(:local, "plan", "nonsense")
  tab.reload()
  expect names(tab).size == 5
  tab.set_storage_full(true)
  tab.click("Add a run")
  tab.hide()
  tab.show()
  expect names(tab).size == 6 and tab.is_enabled("Undo")
}

test "the schedule is copied in order of time, with its clashes" {
  tab = open_with([Run { ..heavy, peak: 751 }, other])
  pick_from_more(tab, "Copy the schedule")
  expect tab.copied() == """
    22:00–23:00 Other: 750 req/s at Database, ramp 10 min, hold 40 min
    01:20–02:20 Heavy: 751 req/s at Database, ramp 10 min, hold 40 min

    1 clash
    Heavy alone pushes Database past its ceiling from 01:29 to 02:11.
    """
}
