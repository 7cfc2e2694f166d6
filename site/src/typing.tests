// Typing that isn't finished, in a run's fields and in the system's, and each way in which it ends.
import test_tabs { open_tab }
import ./helpers { catalog_clash, chosen, enter, open_in_chromium, sentences, strips }

with test_tabs

test "a typed ceiling waits for Enter, a typed peak shows at once, and Escape takes back either" {
  set_time_limit(120s)
  tab = open_in_chromium()
  tab.click("Edit the system")
  tab.type("Ceiling of Database", "900")
  expect strips(tab)[0] == "Database peak 851 of 750 req/s"
  tab.press("escape")

  tab.type("Peak in req/s", "500")
  expect strips(tab)[0] == "Database peak 666 of 750 req/s"
  expect sentences(tab) == [catalog_clash]
  expect open_tab("/").value("Peak in req/s") == "780"
  tab.press("escape")
  expect tab.value("Peak in req/s") == "780" and strips(tab)[0] == "Database peak 851 of 750 req/s"
}

test "Escape lets go of the chosen run only with nothing typed, and never from the system's panel" {
  set_time_limit(120s)
  tab = open_in_chromium()
  tab.click("Edit the system")
  tab.click("Ceiling of Database")
  tab.press("escape")
  expect chosen(tab) == ["Checkout rush"]

  tab.click("Name")
  for key in ["end", "x"] { tab.press(key) }
  expect chosen(tab) == ["Checkout rushx"]
  tab.press("escape")
  expect tab.value("Name") == "Checkout rush" and chosen(tab) == ["Checkout rush"]
  tab.press("escape")
  expect chosen(tab) == []
}

test "the Undo button finishes the typing before it undoes it, so Redo brings it back" {
  set_time_limit(120s)
  tab = open_in_chromium()
  enter(tab, "Peak in req/s", "700")
  tab.type("Peak in req/s", "500")
  for (button, peak) in [("Undo", "700"), ("Redo", "500"), ("Undo", "700"), ("Undo", "780")] {
    tab.click(button)
    expect tab.value("Peak in req/s") == peak
  }

  expect tab.is_disabled("Undo")
}
