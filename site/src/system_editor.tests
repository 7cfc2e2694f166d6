import test_tabs { BrowserTab, css, open_tab }
import ./helpers { fit_summary, hours, names, open_plan, pull, sentences }
import ./plan { Plan }

with test_tabs

const catalog_clash =
  "Catalog crawl and Search spike push Catalog past its ceiling from 01:52 to 02:01."

fn edit_sample() -> BrowserTab {
  tab = open_tab("/")
  tab.click("Edit the system")
  tab
}

fn enter(tab: BrowserTab, field: Str, text: Str) {
  tab.type(field, text)
  tab.press("enter")
}

fn details(tab: BrowserTab) -> List<Text> { tab.texts(css(".clash-card > small")) }

fn strips(tab: BrowserTab) -> List<Text> { tab.texts(css(".strip .caption")) }

fn state_of(tab: BrowserTab) -> (List<Text>, Text?, Bool, Bool) {
  shown = tab.texts(css(".timeline, .sidebar"))
  (shown, tab.stored(:local, "plan"), tab.is_enabled("Undo"), tab.is_enabled("Redo"))
}

fn expect_refusal(tab: BrowserTab, reason: Str, attempt: fn()) {
  before = state_of(tab)
  attempt()
  expect tab.texts(css(".toast")).size == 1 and tab.has_text(css(".toast"), reason)
  expect state_of(tab) == before
  tab.click("Dismiss")
}

test "the clashes and fits follow a ceiling, and only an edit that's made is a step to undo" {
  tab = edit_sample()
  enter(tab, "Ceiling of Database", "850")
  expect sentences(tab)[0].ends_with("Database past its ceiling from 23:54 to 00:36.")
  expect details(tab)[0] == "Up to 851 req/s, which is 1 over."
  enter(tab, "Ceiling of Database", "851")
  expect sentences(tab) == [catalog_clash]
  expect fit_summary(tab) == "Fits if it starts 22:00–00:40 or 02:20–03:40."

  for typed in ["0", "100001", "7.5", "lots", "", "-5", "99999999999999999999"] {
    expect_refusal(tab, "A ceiling has to be a whole number from 1 to 100,000.", () => {
      enter(tab, "Ceiling of Database", typed)
    })

    expect tab.value("Ceiling of Database") == "851"
  }

  enter(tab, "Ceiling of Database", "0851")
  tab.click("Undo")
  tab.click("Undo")
  expect tab.value("Ceiling of Database") == "750" and tab.is_disabled("Undo")
  expect_refusal(tab, "A ceiling", () => enter(tab, "Ceiling of Database", "0"))
}

test "a service can be removed with its calls, but only once no run is aimed at it" {
  tab = edit_sample()
  before = sentences(tab)
  others = tab.texts(css(".lane .caption"))[..4]
  expect_refusal(tab, "Payments can't be removed while Refund batch is aimed at it.", () => {
    tab.click("Remove Payments")
  })

  tab.press_in("Start of Refund batch", "delete")
  tab.click("Choose Checkout rush")
  tab.click("Remove Payments")
  expect tab.count(css(".call")) == 6 and tab.texts(css(".lane .caption")) == others
  expect tab.texts(css(".node")).has("Database 12%")
  expect strips(tab).has("Database peak 490 of 750 req/s") and sentences(tab) == [catalog_clash]
  tab.press("ctrl+z")
  expect strips(tab).size == 7 and tab.count(css(".call")) == 8 and sentences(tab) == before
}

test "a service's new name is numbered if it's taken, ignored if it's blank, and shown everywhere" {
  tab = edit_sample()
  enter(tab, "Name of Catalog", " ")
  expect tab.value("Name of Catalog") == "Catalog" and tab.is_disabled("Undo")
  enter(tab, "Name of Catalog", "cache")
  expect tab.value("Name of cache 2") == "cache 2"
  expect tab.texts(css(".lane .caption"))[2] == "Catalog crawl cache 2 · 01:10–03:30"
  expect sentences(tab)[1] == catalog_clash.replace("push Catalog", "push cache 2")
  tab.type("Aimed at", "cache 2")
  tab.click("More")
  tab.click("Copy the schedule")
  expect tab.copied()?.contains("Checkout rush: 780 req/s at cache 2,") == true
}

test "a system has 1 to 12 services" {
  tab = open_plan(Plan { system: System(), runs: [] })
  tab.click("Edit the system")
  expect_refusal(tab, "A system needs at least one service.", () => tab.click("Remove New service"))
  for _ in 0..11 { tab.click("Add a service") }
  expect tab.is_focused("Name of New service 12")
  expect strips(tab)[11] == "New service 12 peak 0 of 1,000 req/s"
  expect_refusal(tab, "A system can have at most 12 services.", () => tab.click("Add a service"))
}

test "what's typed is kept if she leaves the field or the page, and taken back by Escape" {
  tab = edit_sample()
  tab.type("Name of Database", "Orders")
  ending = each("tab", "reload", "hide", "close", "escape")
  match ending {
    "reload" => tab.reload()
    "hide" => tab.hide()
    "close" => tab.close()
    else => {
      tab.press(ending)
      tab.click("Done")
      expect tab.value("Name") == "Checkout rush"
    }
  }

  expect strips(open_tab("/"))[0]
    .starts_with(if ending == "escape" { "Database" } else { "Orders" })
}

test "a press on a run keeps what's typed, and still drags the run" {
  tab = edit_sample()
  tab.type("Ceiling of Database", "100,000")
  pull(tab, "Start of Search spike", minutes: 60)
  tab.pointer_up()
  expect hours(tab)[3] == "02:40–03:10" and strips(tab)[0] == "Database peak 851 of 100,000 req/s"
}

test "no key that's pressed in the panel reaches the chosen run" {
  tab = edit_sample()
  before = state_of(tab)
  for key in ["delete", "d", "f", "n", "escape"] { tab.press_in("Remove Cache", key) }
  expect state_of(tab) == before
}
