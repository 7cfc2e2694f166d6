import json
import test_tabs { css, open_tab }
import ./helpers {
  choose_heavy, enter, heavy, hours, names, on_sample, open_with, other, sentences,
}
import ./run { Run }
import ./sample

with test_tabs

test "each clash has a sentence with its service, its minutes and its runs" {
  tab = open_tab("/")
  expect tab.texts(css(".clash-list h2")) == ["2 clashes"]
  expect sentences(tab) == [
    "Browse soak and Checkout rush push Database past its ceiling from 23:52 to 00:38.",
    "Catalog crawl and Search spike push Catalog past its ceiling from 01:52 to 02:01.",
  ]
  expect tab.texts(css(".clash-card h3 span")) == ["46 min", "9 min"]
  expect tab.texts(css(".clash-card > small"))
    == ["Up to 851 req/s, which is 101 over.", "Up to 1,225 req/s, which is 125 over."]
}

test "a run that only touches a ceiling isn't marked" {
  tab = open_with([heavy])
  expect tab.is_visible("Every service stays within its ceiling all night.")
  expect tab.count(css(".clash-card, .clash-part, .clash-band, .clash-line, .clash-reading")) == 0
}

test "a run that passes a ceiling by one request a second is marked" {
  tab = open_with([Run { ..heavy, peak: 751 }])
  expect sentences(tab) == ["Heavy alone pushes Database past its ceiling from 01:29 to 02:11."]
  expect tab.count(css(".all-clear")) == 0
}

test "a third of a request over, for under a second in the middle of a ramp, is marked" {
  slow = Run { ..heavy, name: "Slow", start: 0, ramp: 60, peak: 700 }
  spike = Run { ..heavy, name: "Spike", start: 15, ramp: 5, peak: 517, hold: 0 }
  bystander = Run { ..heavy, name: "Bystander", target: sample.cache, start: 0 }
  tab = open_with([slow, bystander, spike])
  expect sentences(tab) == ["Slow and Spike push Database past its ceiling from 22:19 to 22:21."]
  expect tab.texts(css(".clash-card > small")) == ["Up to 751 req/s, which is 1 over."]
  expect tab.attribute(css(".clash-line"), "x1") == "19"
  expect tab.attribute(css(".clash-line"), "x2") == "21"
}

test "the moves that are offered clear the sample night" {
  tab = open_tab("/")
  tab.double_click("Move Checkout rush to 00:40")
  expect hours(tab) == ["22:15–01:15", "00:40–01:50", "01:10–03:30", "01:40–02:10", "04:40–05:45"]

  // The spike's tip needs 550 of Catalog, which the crawl leaves from 02:54 on.
  tab.click("Move Search spike to 02:40")
  expect sentences(tab) == [] and tab.texts(css(".clash-list h2")) == ["No clashes"]
}

test "no move is offered for a run that fits nowhere, or that isn't in the clash" {
  tab = open_with([Run { ..heavy, peak: 751 }, Run { ..heavy, name: "Bystander", start: 0 }])
  expect sentences(tab).size == 1 and tab.count(css(".fixes button")) == 0
}

test "two clashes on one service each give their own peak" {
  tab = open_with([Run { ..heavy, peak: 900 }, Run { ..heavy, start: 0, peak: 800 }])
  expect tab.texts(css(".clash-card > small"))
    == ["Up to 800 req/s, which is 50 over.", "Up to 900 req/s, which is 150 over."]
}

test "runs that were saved under one name are told apart, here or from another tab" {
  tab = open_with([heavy, heavy])
  expect sentences(tab) == ["Heavy and Heavy 2 push Database past its ceiling from 01:25 to 02:15."]
  tab.click("Start of Heavy")
  expect tab.is_disabled("Undo")

  tab.store(:local, "plan", json.encode(on_sample([other, other])))
  expect sentences(tab) == ["Other and Other 2 push Database past its ceiling from 22:05 to 22:55."]
}

test "renaming one of two runs that were saved under one name doesn't rename the other" {
  tab = choose_heavy([heavy, heavy])
  enter(tab, "Name", "Light")
  tab.reload()
  expect names(tab) == ["Light", "Heavy 2"]
}

test "a card gives what each of its runs sends at the highest point, rounded up" {
  expect open_tab("/").texts(css(".senders div")) == [
    "Browse soak 336 req/s",
    "Checkout rush 515 req/s",
    "Catalog crawl 675 req/s",
    "Search spike 550 req/s",
  ]
}

test "a card takes the earlier of two highest points, even if a run sends nothing then" {
  long = Run { ..heavy, start: 0, peak: 800, hold: 200 }
  late = Run { ..heavy, name: "Late", start: 100, peak: 100 }
  tab = open_with([long, late, Run { ..late, name: "Early", start: 20 }])
  expect tab.texts(css(".senders div")) == ["Heavy 800 req/s", "Late 0 req/s", "Early 100 req/s"]
  expect tab.texts(css(".clash-card h4")) == ["Figures for 22:30, the highest point"]
}

test "each card says which minute its figures are for" {
  expect open_tab("/").texts(css(".clash-card h4"))
    == ["Figures for 23:55, the highest point", "Figures for 01:55, the highest point"]
}
