import test_tabs { css, open_tab }
import ./helpers { heavy, open_plan, open_with, strips }
import ./plan { Plan }
import ./run { Run }
import ./sample

with test_tabs

test "each service shows its highest total against its ceiling" {
  tab = open_tab("/")
  expect strips(tab) == [
    "Database peak 851 of 750 req/s",
    "Cache peak 1,257 of 1,500 req/s",
    "Catalog peak 1,225 of 1,100 req/s",
    "Payments peak 550 of 700 req/s",
    "Storefront peak 1,200 of 1,400 req/s",
    "Search peak 1,100 of 1,200 req/s",
    "Checkout peak 780 of 800 req/s",
  ]
  expect tab.texts(css(".clash-reading")) == ["peak 851", "peak 1,225"]
  expect tab.attribute(css("#service-{sample.database} .ceiling"), "y1") == "750"
}

test "a run's layer sits on those before it, and the chosen one on them all" {
  tab = open_tab("/")

  // Browse soak sends 336 until minute 165, and Checkout rush adds 514.8.
  expect tab.attribute(css("#service-{sample.database} .layer.chosen"), "points")
    == "100,336 115,851 155,851 165,508 170,280 170,280 165,336 100,336"
  tab.click("Choose Browse soak")
  expect tab.attribute(css("#service-{sample.database} .layer:nth-of-type(1)"), "points")
    == "100,0 115,515 155,515 170,0 170,0 100,0"
  tab.click("Choose Refund batch")
  expect tab.count(css("#service-{sample.payments} .layer")) == 2
  expect tab.attribute(css("#service-{sample.database} .layer:nth-of-type(2)"), "points")
    == "100,336 115,851 155,851 165,508 170,280 170,280 165,336 100,336"
}

test "a clash is marked over just its minutes" {
  tab = open_tab("/")
  expect tab.count(css(".clash-band")) == 2
  expect tab.attribute(css("#service-{sample.catalog} .clash-band"), "x") == "232"
  expect tab.attribute(css("#service-{sample.catalog} .clash-band"), "width") == "9"
  expect tab.attribute(css("#service-{sample.catalog} .clash-part"), "points")
    == "232,0 232,1070 235,1225 241,1095 241,0"
}

test "pointing at a minute reads every service's total there" {
  tab = open_tab("/")
  track = css("#service-{sample.cache} .track")
  tab.point_at(track, tab.bounding_box(track).width * 235.0 / 480.0, 20.0)
  expect tab.texts(css(".strips .hours b")) == ["01:55"]

  // The crawl has climbed to 675, and the spike is at its tip.
  expect tab.texts(css(".strip small span")) == ["490", "613", "1,225", "0", "0", "1,100", "0"]
  expect tab.texts(css(".clash-reading")) == ["1,225"]
  tab.hover(css("h1"))
  expect tab.texts(css(".strip small span"))[0] == "peak 851"
}

test "a strip keeps a tall total in view, and colors just what's above the ceiling" {
  tab = open_with([heavy, heavy])
  expect tab.attribute(css("#service-{sample.database} .plot"), "viewBox") == "0 0 480 1500"
  crop = css("#service-{sample.database} .plot svg")
  expect tab.attribute(crop, "viewBox") == "205 750 50 1500"
  for (name, value) in [("x", "205"), ("y", "750"), ("width", "50"), ("height", "100%")] {
    expect tab.attribute(crop, name) == value
  }
}

test "a fraction of a request is drawn to scale against a ceiling of one" {
  var system = sample.sample_system
  system.set_ceiling(sample.database, 1)
  system.set_share(sample.catalog, sample.database, 14)
  tab = open_plan(Plan { system, runs: [Run { ..heavy, target: sample.catalog, peak: 10 }] })
  expect tab.attribute(css("#service-{sample.database} .layer"), "points")
    == "200,0 210,1.4 250,1.4 260,0 260,0 200,0"
}
