import test_tabs { css, open_tab }
import ./helpers { enter, heavy, open_with }
import ./run { Run }
import ./sample

with test_tabs

test "each lane names its run, its target and its hours" {
  tab = open_tab("/")
  expect tab.texts(css(".lane .caption")) == [
    "Browse soak Storefront · 22:15–01:15",
    "Checkout rush Checkout · 23:40–00:50",
    "Catalog crawl Catalog · 01:10–03:30",
    "Search spike Search · 01:40–02:10",
    "Refund batch Payments · 04:40–05:45",
  ]
}

test "a run is drawn from its ramp, peak and hold, and is colored only while it clashes" {
  tab = open_tab("/")
  expect tab.attribute(css(".lane:nth-child(2) .profile"), "points")
    == "100,0 100,0 115,780 155,780 170,0 170,0"
  expect tab.attribute(css(".lane:nth-child(2) .clash-part"), "points")
    == "112,0 112,624 115,780 155,780 158,624 158,0"
  expect tab.count(css(".lane:nth-child(5) .clash-part")) == 0
}

test "a run lines up with the hours above it" {
  tab = open_tab("/")
  track = tab.bounding_box(css(".lane:nth-child(2) .track"))
  rush = tab.bounding_box(css(".lane:nth-child(2) .profile"))
  midnight = tab.bounding_box(css(".lanes .hours span", text: "00:00"))
  minute = track.width / 480.0
  expect (midnight.x + midnight.width / 2.0 - (rush.x + 20.0 * minute)).abs() < 1.0
  expect (rush.width - 70.0 * minute).abs() < 1.0
}

test "a run that's only going on at the time of a clash isn't colored" {
  tab = open_with([
    Run { ..heavy, peak: 800 },
    Run { ..heavy, name: "Bystander", target: sample.cache },
  ])
  expect tab.count(css(".lane:nth-child(1) .clash-part")) == 1
  expect tab.count(css(".lane:nth-child(2) .clash-part")) == 0
}

test "the axis gives the chosen run's start" {
  expect open_tab("/").texts(css(".lanes .hours b")) == ["23:40"]
}

test "a lane shows the whole of a long name, so that its duplicate can be told from it" {
  tab = open_with([Run { ..heavy, name: "Checkout rush with fraud checks" }])
  tab.click("Choose Checkout rush with fraud checks")
  tab.click("Duplicate")
  expect not tab.overflows_horizontally(css(".lane strong"))
}

test "even the lowest run is plain to see, and a higher peak is always taller" {
  peaks: List<run.Peak> = [10, 20, 300, 1500]
  tab = open_with(peaks.map(peak => Run { ..heavy, peak }))
  heights = tab.bounding_boxes(css(".profile")).map(box => box.height)
  expect heights[0] >= 10.0
  for i in 1..peaks.size { expect heights[i - 1] < heights[i] }
}

test "a lane's hours stay on one line, however long its target's name is" {
  set_time_limit(120s)
  tab = open_tab("/")
  tab.resize(1440, 900)
  tab.click("Edit the system")
  hours = css(".lane:nth-child(3) .span")
  one_line = tab.bounding_box(hours).height
  var name = "Catalog"
  for longer in ["elasticsearch", "recommendations", "recommendations-eu", "W".repeat(26)] {
    enter(tab, "Name of {name}", longer)
    name = longer
    expect tab.texts(css(".lane:nth-child(3) small")) == ["{name} · 01:10–03:30"]
    expect tab.bounding_box(hours).height == one_line
  }
}
