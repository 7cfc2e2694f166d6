// These move the focus only with Tab, as someone with no mouse has to. `press_in` would jump there.
import test_tabs { BrowserTab, open_tab }

with test_tabs

fn tab_to(tab: BrowserTab, target: Str, key: Str = "tab") {
  for _ in 0..100 {
    if tab.is_focused(target) { break }
    tab.press(key)
  }

  expect tab.is_focused(target)
}

test "a run that's chosen by the keyboard is the one whose sliders Tab reaches" {
  tab = open_tab("/")
  tab_to(tab, "Choose Catalog crawl")
  tab.press("enter")
  tab_to(tab, "Peak")
  expect tab.value("Name") == "Catalog crawl" and tab.value("Peak") == "900"
}
