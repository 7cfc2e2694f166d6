// Typing that isn't finished, in a run's fields and in the system's, and each way in which it ends.
import test_tabs { BrowserTab, css, open_tab }
import ./helpers {
  catalog_clash, choose_awaited_crawl, choose_heavy, chosen, edit_sample, enter, heavy, hours,
  names, open_in_chromium, other, pixels_for, place_of, pull, sentences, slide_finger, strips,
}
import ./run { Run }

with test_tabs

test "a typed ceiling waits for Enter, a typed peak shows at once, and Escape takes back either" {
  set_time_limit(120s)
  tab = open_in_chromium()
  tab.click("Edit the system")
  tab.type("Ceiling of Database", "900")
  expect strips(tab)[0] == "Database peak 851 of 750 req/s"
  tab.press("escape")

  tab.type("Peak in req/s", "500")
  expect strips(tab)[0] == "Database peak 666 of 750 req/s"
  expect sentences(tab) == [catalog_clash]
  expect open_tab("/").value("Peak in req/s") == "780"
  tab.press("escape")
  expect tab.value("Peak in req/s") == "780" and strips(tab)[0] == "Database peak 851 of 750 req/s"
}

test "Escape lets go of the chosen run only with nothing typed, and never from the system's panel" {
  set_time_limit(120s)
  tab = open_in_chromium()
  tab.click("Edit the system")
  tab.click("Ceiling of Database")
  tab.press("escape")
  expect chosen(tab) == ["Checkout rush"]

  tab.click("Name")
  for key in ["end", "x"] { tab.press(key) }
  expect chosen(tab) == ["Checkout rushx"]
  tab.press("escape")
  expect tab.value("Name") == "Checkout rush" and chosen(tab) == ["Checkout rush"]
  tab.press("escape")
  expect chosen(tab) == []
}

test "the Undo button finishes the typing before it undoes it, so Redo brings it back" {
  set_time_limit(120s)
  tab = open_in_chromium()
  enter(tab, "Peak in req/s", "700")
  tab.type("Peak in req/s", "500")
  for (button, peak) in [("Undo", "700"), ("Redo", "500"), ("Undo", "700"), ("Undo", "780")] {
    tab.click(button)
    expect tab.value("Peak in req/s") == peak
  }

  expect tab.is_disabled("Undo")
}

test "a name that's left blank or given up goes back, and one that's taken gets a number" {
  tab = choose_heavy([heavy, other])
  tab.type("Name", "H")
  tab.press("backspace")
  tab.press("enter")
  expect tab.value("Name") == "Heavy"
  tab.type("Name", "Oops")
  tab.press("escape")
  expect tab.value("Name") == "Heavy" and names(tab) == ["Heavy", "Other"]
  enter(tab, "Name", "Other")
  expect tab.value("Name") == "Other 2" and names(tab) == ["Other 2", "Other"]
}

test "a typed peak changes nothing if it ends up as no number, or Escape takes it back" {
  tab = choose_heavy([Run { ..heavy, peak: 637 }])
  tab.type("Peak in req/s", "12")
  (typed, key) = each(("soon", "enter"), ("12x", "tab"), ("", "enter"), ("120", "escape"))
  tab.type("Peak in req/s", typed)
  tab.press(key)
  expect tab.value("Peak in req/s") == "637" and tab.is_disabled("Undo")
}

test "a name that's typed outlasts a reload, even without Enter" {
  tab = choose_heavy([heavy])
  tab.type("Name", "Index rebuild")
  tab.reload()
  expect names(tab) == ["Index rebuild"]
}

test "what's typed is kept if she leaves the field or the page, and taken back by Escape" {
  tab = edit_sample()
  tab.type("Name of Database", "Orders")
  ending = each("tab", "reload", "hide", "close", "escape")
  match ending {
    "reload" => tab.reload()
    "hide" => tab.hide()
    "close" => tab.close()
    else => {
      tab.press(ending)
      tab.click("Done")
      expect tab.value("Name") == "Checkout rush"
    }
  }

  expect strips(open_tab("/"))[0]
    .starts_with(if ending == "escape" { "Database" } else { "Orders" })
}

test "a press on a run keeps what's typed, and still drags the run" {
  tab = edit_sample()
  tab.type("Ceiling of Database", "100,000")
  pull(tab, "Start of Search spike", minutes: 60)
  tab.pointer_up()
  expect hours(tab)[3] == "02:40–03:10" and strips(tab)[0] == "Database peak 851 of 100,000 req/s"
}

test "a half-typed name stays with its run when a drag begins" {
  for dragged in ["Start of Half", "Start of Other"] {
    tab = choose_heavy([heavy, other])
    tab.type("Name", "Half")
    pull(tab, dragged, minutes: 30)
    tab.pointer_up()
    expect names(tab) == ["Half", "Other"]
    expect hours(tab)
      == if dragged == "Start of Half" {
        ["01:50–02:50", "22:00–23:00"]
      } else {
        ["01:20–02:20", "22:30–23:30"]
      }
  }
}

test "a number that's being typed stays with its run, and gives way to its slider" {
  tab = choose_heavy([heavy, other])
  tab.type("Peak in req/s", "300")
  slide_finger(tab, :peak, 300, 1500)
  tab.finger_up()
  expect tab.value("Peak in req/s") == "1,500"
  tab.type("Hold in min", "100")
  tab.click("Start of Other")
  expect hours(tab) == ["01:20–03:20", "22:00–23:00"] and tab.value("Hold in min") == "40"
}

type Move = mouse_on_track | finger_on_track | mouse_on_run | finger_on_run

// Takes Catalog crawl to 02:40, which pushes Search spike, and back to the underline at 01:00.
fn move_out_and_back(tab: BrowserTab, move: Move, is_given_up: Bool) {
  is_finger = move is :finger_on_track | :finger_on_run
  is_slide = move is :mouse_on_track | :finger_on_track
  target = if is_slide { "Start" } else { css(".lane.chosen .track") }

  // A slider is pressed away from its knob, and the run 70 minutes from its start.
  for i, start in [if is_slide { 220 } else { 190 }, 280, 180] {
    (x, y) = if is_slide {
      place_of(tab, :start, start)
    } else {
      (pixels_for(tab, start + 70), 30.0)
    }

    if not is_finger {
      tab.point_at(target, x, y)
      if i == 0 { tab.pointer_down() }
    } else if i == 0 {
      tab.finger_down(target, x, y)
    } else {
      tab.finger_move(target, x, y)
    }

    if i == 1 { expect hours(tab)[2..4] == ["02:40–05:00", "05:00–05:30"] }
  }

  if is_given_up { tab.press("escape") }
  if is_finger { tab.finger_up() } else { tab.pointer_up() }
}

test "whatever was being typed, and however a run is then moved, those are two whole changes" {
  set_time_limit(120s)
  tab = choose_awaited_crawl()
  tab.click("Edit the system")
  (field, text) = each(
    ("Name", "Crawl"),
    ("Peak in req/s", "890"),
    ("Name of Cache", "Store"),
    ("Ceiling of Cache", "2000"),
    ("Share from Storefront to Cache", "50"),
  )
  untyped = tab.stored(:local, "plan")
  enter(tab, field, text)
  typed = tab.stored(:local, "plan")
  tab.click("Undo")

  move = each(Move.all)
  for is_given_up in [false, true] {
    tab.type(field, text)
    move_out_and_back(tab, move, is_given_up)
    if not is_given_up {
      expect hours(tab)[2..4] == ["01:00–03:20", "03:30–04:00"]
      tab.click("Undo")
    }

    expect hours(tab)[2..4] == ["01:10–03:30", "03:30–04:00"]
    expect tab.stored(:local, "plan") == typed
    tab.click("Undo")
    expect tab.stored(:local, "plan") == untyped
  }
}
