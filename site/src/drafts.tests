// A change that's under way is on show but isn't saved. These try each way in which one can end.
import test_tabs { BrowserTab, css, open_tab }
import ./helpers { heavy, hours, names, open_with, pull }

with test_tabs

fn edit_heavy() -> BrowserTab {
  tab = open_with([heavy])
  tab.click("Choose Heavy")
  tab
}

// The run's name, its hours and its four dials.
fn settings(tab: BrowserTab) -> List<Text> { tab.texts(css(".lane .caption, .dial b")) }

fn saved_settings() -> List<Text> {
  tab = open_tab("/")
  tab.click(css(".lane .caption"))
  settings(tab)
}

test "a name that's typed outlasts a reload, even without Enter" {
  tab = edit_heavy()
  tab.type("Name", "Index rebuild")
  tab.reload()
  expect names(tab) == ["Index rebuild"]
}

test "whatever is on show when she leaves is there when she comes back" {
  set_time_limit(120s)
  tab = edit_heavy()
  before = settings(tab)
  match each("name", "run", "handle", "slider") {
    "name" => tab.type("Name", "Light")
    "run" => pull(tab, "Start of Heavy", minutes: 30)
    "handle" => pull(tab, css(".handle.hold"), minutes: 30)
    else => pull(tab, "Peak", minutes: 30)
  }

  shown = settings(tab)
  expect shown != before
  match each("reload", "hide", "close") {
    "reload" => tab.reload()
    "hide" => tab.hide()
    else => tab.close()
  }

  expect saved_settings() == shown
}

test "a slide that's interrupted changes nothing" {
  tab = edit_heavy()
  box = tab.bounding_box("Start")
  tab.finger_down("Start", box.width * 0.42, box.height / 2.0)
  tab.finger_move("Start", box.width * 0.6, box.height / 2.0)
  tab.cancel_touch()
  expect hours(tab) == ["01:20–02:20"]
}

test "Escape puts a slider back, and the pointer no longer moves it" {
  tab = edit_heavy()
  pull(tab, "Start", minutes: 30)
  tab.press("escape")
  tab.point_at("Start", 150.0, 10.0)
  tab.pointer_up()
  expect hours(tab) == ["01:20–02:20"]
}
