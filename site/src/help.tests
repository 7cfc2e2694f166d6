import test_tabs { open_tab, role }
import ./helpers { names }

test "the help lists the keys, which do nothing behind it" with test_tabs {
  tab = open_tab("/")
  tab.click("Help")
  expect tab.is_visible(role(:dialog)) and tab.is_visible("Remove the chosen run")
  tab.press("delete")
  tab.press("escape")
  expect not tab.is_visible(role(:dialog))
  expect names(tab).size == 5 and tab.value("Name") == "Checkout rush"
}
