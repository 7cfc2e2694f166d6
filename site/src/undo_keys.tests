// Ctrl+Z and Ctrl+Shift+Z in a field. These use Chromium, which has an undo of its own there.
import test_tabs { BrowserTab, css }
import ./helpers { enter, hours, open_in_chromium, open_waiting_plan, sentences, waits }

with test_tabs

test "Ctrl+Z takes back a peak that was entered, from its own field or another" {
  set_time_limit(120s)
  tab = open_in_chromium()
  clashes = sentences(tab)
  enter(tab, "Peak in req/s", "900")
  tab.press("ctrl+z")
  expect tab.value("Peak in req/s") == "780" and sentences(tab) == clashes and clashes.size == 2
  tab.press("ctrl+shift+z")
  expect tab.value("Peak in req/s") == "900"
  tab.click("Name")
  tab.press("ctrl+z")
  expect tab.value("Peak in req/s") == "780"
  tab.click("Choose Browse soak")
  tab.reload()
  expect tab.value("Name") == "Checkout rush" and tab.value("Peak in req/s") == "780"
}

test "Ctrl+Z takes back a hold that's being typed, and then each change, with their pushes" {
  set_time_limit(120s)
  tab = open_waiting_plan()
  enter(tab, "Hold in min", "60")
  expect hours(tab)[3] == "04:10–04:40"
  tab.type("Hold in min", "90")
  expect hours(tab)[3] == "04:40–05:10"
  tab.press("ctrl+z")
  expect tab.value("Hold in min") == "60" and hours(tab)[3] == "04:10–04:40"
  tab.press("ctrl+z")
  expect tab.value("Hold in min") == "20" and hours(tab)[3] == "03:30–04:00"
  tab.press("ctrl+z")
  expect hours(tab)[3] == "01:40–02:10" and waits(tab) == []

  // That chose another run, so the field has gone. The keys still work.
  tab.press("ctrl+shift+z")
  expect hours(tab)[3] == "03:30–04:00" and waits(tab).size == 1
}

test "Ctrl+Z takes back a service's ceiling or name, in the field and on the page" {
  set_time_limit(120s)
  tab = open_in_chromium()
  clashes = sentences(tab)
  tab.click("Edit the system")
  for (field, typed, before) in [
    ("Ceiling of Database", "900", "750"),
    ("Ceiling of Database", "2000", "750"),
    ("Name of Database", "DB", "Database"),
  ] {
    enter(tab, field, typed)
    expect sentences(tab) != clashes
    tab.press("ctrl+z")
    expect tab.is_focused(field) and tab.value(field) == before and sentences(tab) == clashes
    expect tab.texts(css(".strip .caption"))[0] == "Database peak 851 of 750 req/s"
  }
}
