import test_tabs { css }
import ./helpers { heavy, hours, open_with, other, waits }
import ./run { Run }

with test_tabs

// It runs from 01:20 to 02:20, and Other from 22:00 to 23:00.
const after_other = Run { ..heavy, waits_for: 1 }

test "a waiting run's lane and its line in the schedule name the run that it waits for" {
  tab = open_with([after_other, other])
  expect tab.texts(css(".lane .caption"))
    == ["Heavy Database · 01:20–02:20 after Other", "Other Database · 22:00–23:00"]
  tab.click("More")
  tab.click("Copy the schedule")
  expect tab.copied() == """
    22:00–23:00 Other: 750 req/s at Database, ramp 10 min, hold 40 min
    01:20–02:20 Heavy: 750 req/s at Database, ramp 10 min, hold 40 min, after Other

    No clashes
    """
}

test "a wait follows its run when others are removed, and ends when that one is" {
  spare = Run { ..other, name: "Spare", start: 400 }
  tab = open_with([spare, Run { ..heavy, waits_for: 2 }, other, Run { ..spare, name: "Last" }])
  for removed in ["Last", "Spare"] {
    tab.press_in("Start of {removed}", "delete")
    expect waits(tab) == ["Heavy after Other"]
  }

  tab.press_in("Start of Other", "delete")
  expect waits(tab) == [] and hours(tab) == ["01:20–02:20"]
  tab.click("Undo")
  expect waits(tab) == ["Heavy after Other"]
}
