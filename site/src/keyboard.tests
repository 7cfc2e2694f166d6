// These move the focus only with Tab, as someone with no mouse has to. `press_in` would jump there.
import test_tabs { BrowserTab, css, open_tab, role }
import ./helpers { chosen, names, sample_services, strips }

with test_tabs

fn tab_to(tab: BrowserTab, target: Str, key: Str = "tab") {
  for _ in 0..100 {
    if tab.is_focused(target) { break }
    tab.press(key)
  }

  expect tab.is_focused(target)
}

test "a run that's chosen by the keyboard is the one whose sliders Tab reaches" {
  tab = open_tab("/")
  tab_to(tab, "Choose Catalog crawl")
  tab.press("enter")
  tab_to(tab, "Peak")
  expect tab.value("Name") == "Catalog crawl" and tab.value("Peak") == "900"
}

test "going across the page with Tab, either way, changes neither the plan nor the choice" {
  set_time_limit(120s)
  tab = open_tab("/")
  tab.press("escape")
  if names(tab).get(each(0..=5)) is some(name) { tab.click("Choose {name}") }
  choice = chosen(tab)

  last = if choice.is_empty() { "Move Search spike to 01:30" } else { "Hold" }
  always(
    () => chosen(tab) == choice and tab.is_disabled("Undo"),
    () => {
      tab_to(tab, last)
      tab_to(tab, role(:button, "Help"), key: "shift+tab")
    },
  )
}

test "the keys alone add a service, name it, set its ceiling and call it" {
  set_time_limit(120s)
  tab = open_tab("/")
  for button in ["Edit the system", "Add a service"] {
    tab_to(tab, button)
    tab.press("enter")
  }

  expect tab.is_focused("Name of New service")
  for key in ["ctrl+a", "q", "tab", "ctrl+a", "9"] { tab.press(key) }
  tab_to(tab, "New call's share")
  tab.press("enter")
  expect strips(tab).has("q peak 1,200 of 9 req/s")
  tab_to(tab, "Done", key: "shift+tab")
  tab.press("enter")
  expect tab.is_focused("Edit the system") and not tab.is_visible("Add a call")
}

test "the keys read every service's total at a minute" {
  tab = open_tab("/")
  tab_to(tab, "Minute to read")
  tab.type("Minute to read", "234")
  tab.press("right")
  expect tab.texts(css(".strips .hours b")) == ["01:55"]
  expect tab.texts(css(".strip small span")) == ["490", "613", "1,225", "0", "0", "1,100", "0"]
  tab.press("tab")
  expect tab.texts(css(".strip small span"))[0] == "peak 851"
}

test "whatever pointing at a strip shows, the keys can show too" {
  set_time_limit(120s)
  tab = open_tab("/")
  minute = each(0, 113, 236, 480)
  tab_to(tab, "Minute to read")
  tab.type("Minute to read", "{minute}")
  by_keys = tab.texts(css(".timeline"))

  for service in sample_services {
    tab.click(css("h1"))
    track = css("#service-{service.id} .track")
    width = tab.bounding_box(track).width
    tab.point_at(track, min(width * F64(minute) / 480.0, width - 0.6), 5.0)
    expect tab.texts(css(".timeline")) == by_keys
  }
}
