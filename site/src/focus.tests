// An arrow moves the run whose shape has the focus, so that has to be the chosen one.
import test_tabs { css }
import ./helpers { heavy, hours, names, open_with, other }

with test_tabs

type Step = go_to(u8) | nudge | duplicate | delete | escape | undo | redo

test "the keys on a run's shape stay with the chosen run, whatever chose it" (steps: [Step; 8]) {
  set_time_limit(120s)
  tab = open_with([heavy, other])

  // Few random steps would leave a change to another run to undo.
  tab.press_in("Start of Heavy", "right")
  tab.focus("Start of Other")
  for step in steps {
    was_on_shape = tab.count(css(".run:focus")) == 1
    match step {
      :go_to(number) => {
        lanes = names(tab)
        if not lanes.is_empty() { tab.focus("Start of {lanes[Int(number) % lanes.size]}") }
      }
      :nudge => tab.press("right")
      :duplicate => tab.press("d")
      :delete => tab.press("delete")
      :escape => tab.press("escape")
      :undo => tab.press("ctrl+z")
      :redo => tab.press("ctrl+shift+z")
    }

    if was_on_shape { expect tab.count(css(".lane.chosen .run:not(:focus)")) == 0 }
  }
}

test "even a finger, which doesn't move the focus by itself" {
  set_time_limit(120s)
  tab = open_with([heavy, other])
  tab.focus("Start of Heavy")
  tab.finger_down("Start of Other", 30.0, 28.0)
  tab.finger_move(css(".lane:last-child .track"), 200.0, 28.0)
  tab.finger_up()
  tab.press("home")
  expect hours(tab) == ["01:20–02:20", "22:00–23:00"]
}
