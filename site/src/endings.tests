// Helpers for the tests of how a drag or a slide ends, and of what's saved then.
import test_tabs { BrowserTab, css, open_tab }
import ./helpers { dial_readings }

// The run's name, its hours and its four dials.
pub fn settings(tab: BrowserTab) -> List<Text> {
  tab.texts(css(".lane .caption")) + dial_readings(tab)
}

pub fn saved_settings() -> List<Text> {
  tab = open_tab("/")
  tab.click(css(".lane .caption"))
  settings(tab)
}

pub type Ending = dropped | brought_back | escaped | interrupted

// Takes hold of a control `x` pixels from its left edge, and moves it. Returns what that showed.
fn move_and_end(tab: BrowserTab, control: Str, x: F64, ending: Ending) -> List<Text> {
  box = tab.bounding_box(control)
  y = box.height * 0.7
  if ending == :interrupted {
    tab.finger_down(control, x, y)
    tab.finger_move(control, x + 50.0, y)
  } else {
    tab.point_at(control, x, y)
    tab.pointer_down()
    tab.point_at(control, x + 50.0, y)
  }

  moved = settings(tab)
  match ending {
    :dropped => {}
    :brought_back => tab.point_at(control, x + box.x - tab.bounding_box(control).x, y)
    :escaped => {
      tab.press("escape")
      tab.point_at(control, x + 60.0, y)
    }
    :interrupted => tab.cancel_touch()
  }

  if ending != :interrupted { tab.pointer_up() }
  moved
}

// Moves one of the chosen run's controls and ends that in the given way. The change has to be
// either saved or taken back, and to be over.
pub fn expect_clean_ending(tab: BrowserTab, control: Str, x: F64, ending: Ending) {
  before = settings(tab)
  moved = move_and_end(tab, control, x, ending)
  expect moved != before

  outcome = if ending == :dropped { moved } else { before }
  expect settings(tab) == outcome and tab.is_enabled("Undo") == (ending == :dropped)

  // With nothing left to give up, Escape lets go of the run.
  tab.press("escape")
  expect tab.count(css(".lane.chosen")) == 0
  expect saved_settings() == outcome
}
