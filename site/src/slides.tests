// A slide is one change from press to release, wherever the cursor was.
import test_tabs { BrowserTab, css, open_tab }
import ./helpers {
  choose_awaited_crawl, enter, fit_summary, hours, names, open_in_chromium, pixels_for, place_of,
  slide, slide_on,
}

with test_tabs

test "a slide from the track to an underline moves no other run, with the cursor in a field" {
  set_time_limit(120s)
  tab = choose_awaited_crawl()
  tab.click("Edit the system")
  tab.click(each("Name", "Hold in min", "Ceiling of Database"))
  slide(tab, :start, [260])
  expect hours(tab)[2..4] == ["02:20–04:40", "04:40–05:10"]
  expect fit_summary(tab) == "Fits if it starts 00:40–01:10."
  slide_on(tab, :start, 180)
  tab.pointer_up()
  for shown in [tab, open_tab("/")] { expect hours(shown)[2..4] == ["01:00–03:20", "03:30–04:00"] }
  tab.click("Undo")
  expect hours(tab)[2..4] == ["01:10–03:30", "03:30–04:00"]
}

test "Escape takes back a slide from the track, but not a name that was typed before it" {
  set_time_limit(120s)
  tab = open_in_chromium()
  tab.type("Name", "Rush")
  slide(tab, :peak, [1400])
  expect tab.value("Peak in req/s") == "1,400"
  tab.press("escape")
  tab.pointer_up()
  expect names(tab)[1] == "Rush" and tab.value("Peak in req/s") == "780"
  tab.reload()
  expect names(tab)[1] == "Rush" and tab.value("Peak in req/s") == "780"
}

type Move = mouse_on_track | finger_on_track | mouse_on_run | finger_on_run

// Takes Catalog crawl to 02:40, which pushes Search spike, and back to the underline at 01:00.
fn move_out_and_back(tab: BrowserTab, move: Move, is_given_up: Bool) {
  is_finger = move is :finger_on_track | :finger_on_run
  is_slide = move is :mouse_on_track | :finger_on_track
  target = if is_slide { "Start" } else { css(".lane.chosen .track") }

  // A slider is pressed away from its knob, and the run 70 minutes from its start.
  for i, start in [if is_slide { 220 } else { 190 }, 280, 180] {
    (x, y) = if is_slide {
      place_of(tab, :start, start)
    } else {
      (pixels_for(tab, start + 70), 30.0)
    }

    if not is_finger {
      tab.point_at(target, x, y)
      if i == 0 { tab.pointer_down() }
    } else if i == 0 {
      tab.finger_down(target, x, y)
    } else {
      tab.finger_move(target, x, y)
    }

    if i == 1 { expect hours(tab)[2..4] == ["02:40–05:00", "05:00–05:30"] }
  }

  if is_given_up { tab.press("escape") }
  if is_finger { tab.finger_up() } else { tab.pointer_up() }
}

test "whatever was being typed, and however a run is then moved, those are two whole changes" {
  set_time_limit(120s)
  tab = choose_awaited_crawl()
  tab.click("Edit the system")
  (field, text) = each(
    ("Name", "Crawl"),
    ("Peak in req/s", "890"),
    ("Name of Cache", "Store"),
    ("Ceiling of Cache", "2000"),
    ("Share from Storefront to Cache", "50"),
  )
  untyped = tab.stored(:local, "plan")
  enter(tab, field, text)
  typed = tab.stored(:local, "plan")
  tab.click("Undo")

  move = each(Move.all)
  for is_given_up in [false, true] {
    tab.type(field, text)
    move_out_and_back(tab, move, is_given_up)
    if not is_given_up {
      expect hours(tab)[2..4] == ["01:00–03:20", "03:30–04:00"]
      tab.click("Undo")
    }

    expect hours(tab)[2..4] == ["01:10–03:30", "03:30–04:00"]
    expect tab.stored(:local, "plan") == typed
    tab.click("Undo")
    expect tab.stored(:local, "plan") == untyped
  }
}
