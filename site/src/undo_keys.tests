// Ctrl+Z and Ctrl+Shift+Z, wherever the focus is. These use Chromium, which has an undo of its own.
import test_tabs { BrowserTab, css }
import ./calls { Call }
import ./helpers {
  choose_awaited_crawl, enter, heavy, hours, open_in_chromium, open_plan, pull, sentences, strips,
  use_chromium, waits,
}
import ./plan { Plan }
import ./run { Run }
import ./system { Entry, System }

with test_tabs

test "Ctrl+Z takes back a peak that was entered, from its own field or another" {
  set_time_limit(120s)
  tab = open_in_chromium()
  clashes = sentences(tab)
  enter(tab, "Peak in req/s", "900")
  tab.press("ctrl+z")
  expect tab.value("Peak in req/s") == "780" and sentences(tab) == clashes and clashes.size == 2
  tab.press("ctrl+shift+z")
  expect tab.value("Peak in req/s") == "900"
  tab.click("Name")
  tab.press("ctrl+z")
  expect tab.value("Peak in req/s") == "780"
  tab.click("Choose Browse soak")
  tab.reload()
  expect tab.value("Name") == "Checkout rush" and tab.value("Peak in req/s") == "780"
}

test "Ctrl+Z takes back a hold that's being typed, and then each change, with their pushes" {
  set_time_limit(120s)
  tab = choose_awaited_crawl()
  enter(tab, "Hold in min", "60")
  expect hours(tab)[3] == "04:10–04:40"
  tab.type("Hold in min", "90")
  expect hours(tab)[3] == "04:40–05:10"
  tab.press("ctrl+z")
  expect tab.value("Hold in min") == "60" and hours(tab)[3] == "04:10–04:40"
  tab.press("ctrl+z")
  expect tab.value("Hold in min") == "20" and hours(tab)[3] == "03:30–04:00"
  tab.press("ctrl+z")
  expect hours(tab)[3] == "01:40–02:10" and waits(tab) == []

  // That chose another run, so the field has gone. The keys still work.
  tab.press("ctrl+shift+z")
  expect hours(tab)[3] == "03:30–04:00" and waits(tab).size == 1
}

test "Ctrl+Z in the middle of a drag ends it and undoes it, with its push" {
  set_time_limit(120s)
  tab = choose_awaited_crawl()
  pull(tab, "Start of Catalog crawl", minutes: 60)
  expect hours(tab)[2..4] == ["02:10–04:30", "04:30–05:00"]
  tab.press("ctrl+z")
  expect hours(tab)[2..4] == ["01:10–03:30", "03:30–04:00"]
  tab.point_at(css(".lane.chosen .track"), 100.0, 20.0)
  tab.pointer_up()
  expect hours(tab)[2..4] == ["01:10–03:30", "03:30–04:00"]
  tab.press("ctrl+shift+z")
  expect hours(tab)[2..4] == ["02:10–04:30", "04:30–05:00"]
}

test "Ctrl+Z takes back a service's ceiling or name, in the field and on the page" {
  set_time_limit(120s)
  tab = open_in_chromium()
  clashes = sentences(tab)
  tab.click("Edit the system")
  for (field, typed, before) in [
    ("Ceiling of Database", "900", "750"),
    ("Ceiling of Database", "2000", "750"),
    ("Name of Database", "DB", "Database"),
  ] {
    enter(tab, field, typed)
    expect sentences(tab) != clashes
    tab.press("ctrl+z")
    expect tab.is_focused(field) and tab.value(field) == before and sentences(tab) == clashes
    expect strips(tab)[0] == "Database peak 851 of 750 req/s"
  }
}

const fields: List<Text> = [
  "Name", "Ramp in min", "Peak in req/s", "Hold in min", "Name of A", "Name of B", "Name of C",
  "Ceiling of A", "Ceiling of B", "Ceiling of C", "Share from B to A", "New call's share",
]

// It has few fields, a run to push, a step to undo and a step to redo.
fn open_small_plan() -> BrowserTab {
  entries = List.filled_by(3, id => Entry { id, name: ["A", "B", "C"][id], ceiling: 700 })
  system = System.of(entries, [Call { caller: 1, callee: 0, percent: 10 }]) else panic("it's valid")
  first = Run { ..heavy, target: 0 }
  waiting = Run { ..first, name: "Next", start: first.end(), waits_for: 0 }
  tab = open_plan(Plan { system, runs: [first, waiting] })
  use_chromium(tab)
  for peak in ["760", "770"] { enter(tab, "Peak in req/s", peak) }
  tab.click("Undo")
  tab.click("Edit the system")
  tab
}

// All that's on show, with what's in each field, and all that's saved.
fn screen_and_save(tab: BrowserTab) -> (Text, Text?) {
  tab.hover(css("h1"))  // A button's tip isn't part of it.
  (tab.screen(), tab.stored(:local, "plan"))
}

test "in every field, Undo's keys take back unfinished typing, or else do what the buttons do" {
  set_time_limit(120s)
  tab = open_small_plan()
  expect tab.count(css("input:not([type=range]), textarea")) == fields.size
  field = fields[each(0..fields.size)]

  before = screen_and_save(tab)
  for text in ["55", ""] {
    tab.type(field, text)
    typing = screen_and_save(tab)
    tab.press("ctrl+shift+z")
    expect typing != before and screen_and_save(tab) == typing
    tab.press("ctrl+z")
    expect screen_and_save(tab) == before
  }

  enter(tab, field, "55")
  entered = screen_and_save(tab)
  tab.press("ctrl+z")
  undone = screen_and_save(tab)
  expect undone.1 == before.1 and entered.1 != before.1
  tab.press("ctrl+shift+z")
  expect screen_and_save(tab) == entered
  tab.click("Undo")
  expect screen_and_save(tab) == undone
}

test "Ctrl+Z in a new service's name removes the service, and the keys go on working" {
  set_time_limit(120s)
  tab = open_small_plan()
  tab.click("Add a service")
  expect tab.is_focused("Name of New service")
  tab.press("ctrl+z")
  expect tab.count(css(".strip")) == 3
  tab.press("ctrl+shift+z")
  expect tab.count(css(".strip")) == 4
}
