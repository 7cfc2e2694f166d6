import test_tabs { css, open_tab }
import ./helpers {
  catalog_clash, choose_heavy, chosen, database_clash, fit_summary, heavy, hours, open_in_chromium,
  open_with, pick_from_more, pull, sentences,
}
import ./run { Run }
import ./sample

with test_tabs

test "the sample night is cleared just as README.md shows" {
  set_time_limit(120s)
  tab = open_in_chromium()
  if each(false, true) {
    tab.click("Add a run")
    pick_from_more(tab, "Restore the sample night")
  }

  expect sentences(tab) == [database_clash, catalog_clash] and chosen(tab) == ["Checkout rush"]
  expect fit_summary(tab) == "Fits if it starts at 00:40 or 02:40–03:40."
  pull(tab, "Start of Checkout rush", minutes: 60)
  tab.pointer_up()
  expect hours(tab)[1] == "00:40–01:50" and sentences(tab) == [catalog_clash]
  tab.click("Move Search spike to 02:40")
  expect tab.is_visible("Every service stays within its ceiling all night.")
}

test "the page fits a phone, a tablet and a laptop, even with a long name in a clash" {
  tab = open_with([heavy, Run { ..heavy, name: "W".repeat(40) }])
  for width in [340, 390, 700, 1024, 1280] {
    tab.resize(width, 800)
    expect not tab.overflows_horizontally(css("html"))
    expect not tab.overflows_horizontally(css(".editor, .sidebar"))
  }
}

test "no name, time or figure is cut off, with the longest names and the highest totals" {
  set_time_limit(120s)
  widest = Run { ..heavy, name: "W".repeat(40), target: sample.storefront, peak: 1500 }
  tab = open_with(List.filled(16, widest))
  for width in [340, 390, 700, 1024, 1280] {
    tab.resize(width, 800)
    for part in [".lane .caption", ".strip .caption", ".clash-card", ".dial", ".fits"] {
      expect not tab.overflows_horizontally(css("{part}, {part} > *"))
    }
  }
}

test "a wait for a run with the longest name fits any screen, and its refusal covers no setting" {
  set_time_limit(120s)
  first = Run { ..heavy, name: "W".repeat(40) }
  late = Run { ..heavy, name: "Late", start: 420 }
  tab = choose_heavy([first, Run { ..heavy, start: 300, waits_for: 0 }, late])
  tab.type("Waits for", "Late")
  for width in [340, 390, 700, 1024, 1280] {
    tab.resize(width, 800)
    for part in ["html", ".editor", ".lane .caption", ".wait"] {
      expect not tab.overflows_horizontally(css(part))
    }

    toast = tab.bounding_box(css(".toast"))
    expect toast.y + toast.height <= tab.bounding_box("Name").y
  }
}

test "on a phone, a link at the top leads to the sentences" {
  tab = open_tab("/")
  tab.resize(390, 800)
  expect tab.bounding_box(css(".clash-list")).y > 800.0
  tab.click("See 2 clashes")
  expect tab.bounding_box(css(".clash-list")).y < 200.0
}

test "on a laptop, the top three strips are in view while any of 16 runs is dragged" {
  set_time_limit(120s)
  tab = open_with(List.filled_by(16, i => Run { ..heavy, name: "Run {i}" }))
  tab.resize(1366, 768)
  for i in [0, 8, 15, 1] {
    pull(tab, "Start of Run {i}", minutes: 30)
    expect hours(tab)[i] == "01:50–02:50"

    lane = tab.bounding_box(css(".lane.chosen .track"))
    editor = tab.bounding_box(css(".editor"))
    for strip in tab.bounding_boxes(css(".strip .track"))[..3] {
      expect 0.0 <= lane.y < strip.y and strip.y + strip.height <= editor.y < 768.0
      expect strip.x == lane.x and strip.width == lane.width
    }

    tab.pointer_up()
  }
}

test "typing a run's settings doesn't scroll the page" {
  tab = open_with(List.filled(16, heavy))
  tab.resize(1366, 768)
  tab.click("Peak in req/s")
  before = tab.bounding_box(css("h1")).y
  for key in ["backspace", "1", "tab"] { tab.press(key) }
  expect tab.bounding_box(css("h1")).y == before
}

test "nothing that's done at random breaks the page" {
  set_time_limit(120s)
  open_tab("/").run_random_steps(60)
}

test "nothing that's done at random with the system's panel open breaks the page" {
  set_time_limit(120s)
  tab = open_tab("/")
  tab.click("Edit the system")
  tab.run_random_steps(60)
}
