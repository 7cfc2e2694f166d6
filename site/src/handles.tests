// A handle's unseen margin takes presses too, so these press where a person would aim.
import test_tabs { BoundingBox, BrowserTab, css }
import ./helpers { choose_heavy, heavy, hours, pixels_for }
import ./night
import ./run { Run }

with test_tabs

// With no hold, both the ramp's handle and the peak's are over its middle.
const pointed = Run { ..heavy, start: 55, ramp: 35, peak: 610, hold: 0 }

// Points at whatever is on top there. `across` and `down` are fractions of the box.
fn point_in(tab: BrowserTab, box: BoundingBox, across: F64, down: F64) {
  lanes = tab.bounding_box(css(".lanes"))
  (x, y) = (box.x + across * box.width, box.y + down * box.height)
  tab.point_at(css(".lanes"), x - lanes.x, y - lanes.y)
}

fn drag_later(tab: BrowserTab, selector: Str, minutes: Int, down: F64 = 0.5) {
  pixels = pixels_for(tab, minutes)
  box = tab.bounding_box(css(selector))
  point_in(tab, box, 0.5, down)
  tab.pointer_down()
  point_in(tab, BoundingBox { ..box, x: box.x + pixels }, 0.5, down)
  tab.pointer_up()
}

test "the middle of a chosen run's body moves it, however low it is" {
  tab = choose_heavy([pointed])
  for peak in [610, 20, 100, 300, 1500] {
    tab.type("Peak", "{peak}")
    drag_later(tab, ".profile", minutes: 60)
    expect hours(tab) == ["23:55–01:05"] and tab.value("Peak") == "{peak}"
    tab.click("Undo")
  }
}

test "the middle of the shortest run moves it, even in a narrow window" {
  tab = choose_heavy([Run { ..pointed, ramp: 5, peak: 300 }])
  tab.resize(each(390, 1280), 800)
  drag_later(tab, ".profile", minutes: 60)
  expect hours(tab) == ["23:55–00:05"]
}

test "a tall run's handles don't cover a low run in the lane above" {
  tab = choose_heavy([Run { ..pointed, name: "Low", peak: 40 }, Run { ..pointed, peak: 1500 }])
  drag_later(tab, ".lane:first-child .profile", minutes: 60)
  expect hours(tab) == ["23:55–01:05", "22:55–00:05"]
}

test "the underlines below a low run's handles can be clicked, at their top edge too" {
  set_time_limit(120s)
  tab = choose_heavy([Run { ..pointed, peak: 20 }])
  for start in [85, 90, 95, 120, 125, 130] {
    // The line that's drawn is the middle quarter of its button.
    for down in [0.15, 0.375, 0.5] {
      point_in(tab, tab.bounding_box("Start at {night.clock(start)}"), 0.5, down)
      tab.pointer_down()
      tab.pointer_up()
      expect hours(tab) == [night.span(start, start + 70)]
      tab.click("Undo")
    }
  }
}

test "all of the ramp's handle sets the ramp, though the peak's is just above it" {
  set_time_limit(120s)
  tab = choose_heavy([Run { ..pointed, peak: each(20, 610, 1500) }])
  for down in [0.15, 0.5, 0.85] {
    drag_later(tab, ".handle.ramp", minutes: 10, down: down)
    expect hours(tab) == ["22:55–00:25"] and tab.value("Ramp") == "45"
    tab.click("Undo")
  }
}
