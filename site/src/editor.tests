import test_tabs { css, open_tab }
import ./helpers {
  choose_heavy, dial_readings, enter, fit_summary, heavy, hours, names, open_in_chromium, open_with,
  other, sentences, use_chromium,
}
import ./run { Run }

with test_tabs

test "the sliders set the start, ramp, peak and hold, and those are saved" {
  tab = choose_heavy([heavy, other])
  tab.type("Start", "100")
  tab.type("Ramp", "25")
  tab.type("Peak", "600")
  tab.type("Hold", "90")
  expect dial_readings(tab) == ["23:40", "25 min", "600 req/s", "90 min"]
  tab.reload()
  expect hours(tab) == ["23:40–02:00", "22:00–23:00"]
}

test "a slider stops where the run would go past morning" {
  tab = choose_heavy([Run { ..heavy, start: 400 }])
  tab.type("Hold", "200")
  tab.type("Hold", "220")
  expect hours(tab) == ["04:40–06:00"] and tab.value("Hold") == "60"
}

test "each key in the closed list of targets aims the run at once, as its own step to undo" {
  set_time_limit(120s)
  (second, tab) = (open_tab("/"), open_in_chromium())
  target = css(".lane:nth-child(2) small")
  for service in ["Catalog", "Payments"] {
    tab.press_in("Aimed at", "down")
    for shown in [tab, second] { expect shown.texts(target) == ["{service} · 23:40–00:50"] }
  }

  expect fit_summary(tab)
    == "No start fits: by itself it takes Payments past its ceiling. Lower its peak."
  for service in ["Catalog", "Checkout"] {
    tab.press("ctrl+z")
    expect tab.texts(target) == ["{service} · 23:40–00:50"]
  }
}

test "the arrows jump over the starts that don't fit" {
  tab = choose_heavy([heavy, Run { ..other, start: 200 }])
  tab.click("Later fit")
  expect hours(tab) == ["02:10–03:10", "01:20–02:20"]
  tab.click("Earlier fit")
  expect hours(tab) == ["00:30–01:30", "01:20–02:20"]
}

test "a new name goes into the clash's sentence" {
  tab = choose_heavy([Run { ..heavy, peak: 751 }])
  enter(tab, "Name", "Index rebuild")
  tab.reload()
  expect sentences(tab)[0].starts_with("Index rebuild alone")
}

// Stet's look draws an invalid field in red, which would mean a clash.
test "a long name that the page has numbered isn't marked as a mistake" {
  name = "Checkout rush with the new fraud checks!"
  tab = open_with([Run { ..heavy, name }])
  tab.click("Choose {name}")
  tab.click("Duplicate")
  use_chromium(tab)
  tab.press_in("Name", "home")
  tab.press("delete")
  tab.press("tab")
  expect names(tab)[1] == "{name[1..]} 2" and tab.count(css(":invalid")) == 0
}

test "a typed number goes to the closest allowed value, as one step to undo" {
  tab = choose_heavy([heavy])
  cases: List<(Text, Text, Text)> = [
    ("Peak in req/s", "9999", "1,500"),
    ("Peak in req/s", "1,204", "1,200"),
    ("Peak in req/s", "14.6", "10"),
    ("Peak in req/s", "9".repeat(30), "1,500"),
    ("Hold in min", "33", "35"),
    ("Hold in min", "32.6", "35"),
    ("Ramp in min", "-3", "5"),
  ]
  for (field, typed, reading) in cases {
    tab.type(field, typed)
    expect tab.value(field) == typed
    tab.press("enter")
    expect tab.value(field) == reading
    tab.click("Undo")
    expect dial_readings(tab) == ["01:20", "10 min", "750 req/s", "40 min"]
    expect tab.is_disabled("Undo")
  }
}

test "a typed number stops where the run would go past morning" {
  tab = choose_heavy([Run { ..heavy, start: 400 }])
  tab.type("Hold in min", "200")
  tab.press("tab")
  expect hours(tab) == ["04:40–06:00"] and tab.value("Hold in min") == "60"
}
