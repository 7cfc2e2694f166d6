// A change that's under way is on show but isn't saved. These try each way in which one can end.
import test_tabs { BrowserTab }
import ./helpers { heavy, names, open_with }

with test_tabs

fn edit_heavy() -> BrowserTab {
  tab = open_with([heavy])
  tab.click("Choose Heavy")
  tab
}

test "a name that's typed outlasts a reload, even without Enter" {
  tab = edit_heavy()
  tab.type("Name", "Index rebuild")
  tab.reload()
  expect names(tab) == ["Index rebuild"]
}
