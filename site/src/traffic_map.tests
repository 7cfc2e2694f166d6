import test_tabs { css, open_tab, role }

with test_tabs

test "the map states each share that's passed on" {
  tab = open_tab("/")
  expect tab.texts(css(".call")) == ["70%", "60%", "50%", "30%", "60%", "50%", "40%", "90%"]
  expect tab.is_visible(role(:img, "Payments passes 90% to Database"))
}

test "the map shows how much of the chosen run reaches each service" {
  tab = open_tab("/")
  expect tab.texts(css(".node.used"))
    == ["Checkout 100%", "Catalog 30%", "Payments 60%", "Cache 15%", "Database 66%"]
  tab.click("Choose Refund batch")
  expect tab.texts(css(".node.used")) == ["Payments 100%", "Database 90%"]
  expect tab.texts(css(".call.used")) == ["90%"]
  tab.press("escape")
  expect tab.count(css(".used")) == 0
}
