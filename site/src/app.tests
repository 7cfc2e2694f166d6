import test_tabs { css, open_tab }
import ./helpers { heavy, open_with }
import ./run { Run }

with test_tabs

test "the page fits a phone, a tablet and a laptop, even with a long name in a clash" {
  tab = open_with([heavy, Run { ..heavy, name: "W".repeat(40) }])
  for width in [340, 390, 700, 1024, 1280] {
    tab.resize(width, 800)
    expect not tab.overflows_horizontally(css("html"))
    expect not tab.overflows_horizontally(css(".editor, .sidebar"))
  }
}

test "no name, time or figure is cut off, with the longest names and the highest totals" {
  set_time_limit(120s)
  widest = Run { ..heavy, name: "W".repeat(40), target: :storefront, peak: 1500 }
  tab = open_with(List.filled(16, widest))
  for width in [340, 390, 700, 1024, 1280] {
    tab.resize(width, 800)
    for part in [".lane .caption", ".strip .caption", ".clash-card", ".dial", ".fits"] {
      expect not tab.overflows_horizontally(css("{part}, {part} > *"))
    }
  }
}

test "on a phone, a link at the top leads to the sentences" {
  tab = open_tab("/")
  tab.resize(390, 800)
  expect tab.bounding_box(css(".clash-list")).y > 800.0
  tab.click("See 2 clashes")
  expect tab.bounding_box(css(".clash-list")).y < 200.0
}

test "nothing that's done at random breaks the page" {
  set_time_limit(120s)
  open_tab("/").run_random_steps(60)
}
