import test_tabs { css, open_tab, role }
import ./helpers { enter }

with test_tabs

test "the map states each share that's passed on" {
  tab = open_tab("/")
  expect tab.texts(css(".call")) == ["70%", "60%", "50%", "30%", "60%", "50%", "40%", "90%"]
  expect tab.is_visible(role(:img, "Payments passes 90% to Database"))
}

test "the map shows how much of the chosen run reaches each service" {
  tab = open_tab("/")
  expect tab.texts(css(".node.used"))
    == ["Checkout 100%", "Catalog 30%", "Payments 60%", "Cache 15%", "Database 66%"]
  tab.click("Choose Refund batch")
  expect tab.texts(css(".node.used")) == ["Payments 100%", "Database 90%"]
  expect tab.texts(css(".call.used")) == ["90%"]
  tab.press("escape")
  expect tab.count(css(".used")) == 0
}

test "a long word is on one line, inside its box" {
  set_time_limit(120s)
  tab = open_tab("/")
  tab.resize(1440, 900)
  tab.click("Edit the system")
  renames: List<(Text, Text)> = [
    ("Search", "elasticsearch"),
    ("Catalog", "recommendations"),
    ("Cache", "m".repeat(15)),
  ]
  for (before, name) in renames {
    enter(tab, "Name of {before}", name)
    expect tab.texts(css(".node .name")).has(name)
  }

  boxes = tab.bounding_boxes(css(".node rect"))
  lines = tab.bounding_boxes(css(".node .name"))
  expect lines.size == boxes.size
  for i, line in lines {
    expect boxes[i].x < line.x and line.x + line.width < boxes[i].x + boxes[i].width
  }
}
