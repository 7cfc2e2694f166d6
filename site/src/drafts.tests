// A change that's under way is on show but isn't saved. These try each way in which one can end.
import test_tabs { BrowserTab, css, open_tab }
import ./helpers {
  choose_heavy, dial_readings, heavy, hours, names, place_of, pull, slide, slide_finger, slide_on,
}

with test_tabs

// The run's name, its hours and its four dials.
fn settings(tab: BrowserTab) -> List<Text> { tab.texts(css(".lane .caption")) + dial_readings(tab) }

fn saved_settings() -> List<Text> {
  tab = open_tab("/")
  tab.click(css(".lane .caption"))
  settings(tab)
}

test "a name that's typed outlasts a reload, even without Enter" {
  tab = choose_heavy([heavy])
  tab.type("Name", "Index rebuild")
  tab.reload()
  expect names(tab) == ["Index rebuild"]
}

test "whatever is on show when she leaves is there when she comes back" {
  set_time_limit(120s)
  tab = choose_heavy([heavy])
  before = settings(tab)
  match each("name", "number", "run", "handle", "slider") {
    "name" => tab.type("Name", "Light")
    "number" => tab.type("Peak in req/s", "300")
    "run" => pull(tab, "Start of Heavy", minutes: 30)
    "handle" => pull(tab, css(".handle.hold"), minutes: 30)
    else => slide(tab, :peak, [heavy.peak, 1000])
  }

  shown = settings(tab)
  expect shown != before
  match each("reload", "hide", "close") {
    "reload" => tab.reload()
    "hide" => tab.hide()
    else => tab.close()
  }

  expect saved_settings() == shown
}

test "a slide that's interrupted changes nothing" {
  tab = choose_heavy([heavy])
  slide_finger(tab, :start, heavy.start, 290)
  expect hours(tab) == ["02:50–03:50"]
  tab.cancel_touch()
  expect hours(tab) == ["01:20–02:20"]
}

test "Escape puts a slider back, and the pointer no longer moves it" {
  tab = choose_heavy([heavy])
  slide(tab, :start, [240, 300])
  tab.press("escape")
  slide_on(tab, :start, 390)
  tab.pointer_up()
  expect hours(tab) == ["01:20–02:20"]
}

type Ending = dropped | brought_back | escaped | interrupted

// Takes hold of a control `x` pixels from its left edge, and moves it. Returns what that showed.
fn make_gesture(tab: BrowserTab, control: Str, x: F64, ending: Ending) -> List<Text> {
  box = tab.bounding_box(control)
  y = box.height * 0.7
  if ending == :interrupted {
    tab.finger_down(control, x, y)
    tab.finger_move(control, x + 50.0, y)
  } else {
    tab.point_at(control, x, y)
    tab.pointer_down()
    tab.point_at(control, x + 50.0, y)
  }

  moved = settings(tab)
  match ending {
    :dropped => {}
    :brought_back => tab.point_at(control, x + box.x - tab.bounding_box(control).x, y)
    :escaped => {
      tab.press("escape")
      tab.point_at(control, x + 60.0, y)
    }
    :interrupted => tab.cancel_touch()
  }

  if ending != :interrupted { tab.pointer_up() }
  moved
}

test "however a gesture ends, it's either saved or taken back, and it's over" {
  set_time_limit(120s)
  tab = choose_heavy([heavy])
  before = settings(tab)
  holds: List<(Text, F64)> = [
    ("Start of Heavy", tab.bounding_box("Start of Heavy").width / 2.0),
    (css(".handle.hold"), tab.bounding_box(css(".handle.hold")).width / 2.0),
    ("Start", place_of(tab, :start, heavy.start).0),
    ("Ramp", place_of(tab, :ramp, heavy.ramp).0),
  ]
  (control, x) = holds[each(0..holds.size)]
  ending = each(Ending.all)
  moved = make_gesture(tab, control, x, ending)
  expect moved != before

  outcome = if ending == :dropped { moved } else { before }
  expect settings(tab) == outcome and tab.is_enabled("Undo") == (ending == :dropped)

  // With nothing left to give up, Escape lets go of the run.
  tab.press("escape")
  expect tab.count(css(".lane.chosen")) == 0
  expect saved_settings() == outcome
}

test "an interrupted slide doesn't take back a name that was typed before it" {
  tab = choose_heavy([heavy])
  tab.type("Name", "Light")
  slide_finger(tab, :start, heavy.start, 290)
  tab.cancel_touch()
  expect names(tab) == ["Light"] and hours(tab) == ["01:20–02:20"]
}

// When the browser's own menu takes the release, all that the page hears is that it lost the
// pointer.
test "a run stops following a mouse whose release the page never heard" {
  tab = choose_heavy([heavy])
  pull(tab, "Start of Heavy", minutes: 30)
  tab.fire_event("Start of Heavy", "lostpointercapture")
  tab.point_at("Start of Heavy", 5.0, 30.0)
  expect hours(tab) == ["01:50–02:50"] and tab.is_enabled("Undo")
}

// The sliders are the browser's own, and end such a slide by themselves.
test "whatever part of a run is held, losing the pointer saves what's on show" {
  set_time_limit(120s)
  tab = choose_heavy([heavy])
  before = settings(tab)
  part = each(".run", ".handle.ramp", ".handle.peak", ".handle.hold")
  pull(tab, css(part), minutes: 10, pixels_down: 5.0)
  shown = settings(tab)
  tab.fire_event("Start of Heavy", "lostpointercapture")
  tab.point_at("Start of Heavy", 5.0, 30.0)
  expect shown != before and settings(tab) == shown and saved_settings() == shown
}
