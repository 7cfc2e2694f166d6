import test_tabs { BrowserTab, css, open_tab }
import ./helpers {
  catalog_clash, dial_readings, edit_sample, enter, fit_summary, names, open_in_chromium, open_plan,
  pick_from_more, sentences, strips,
}
import ./plan { Plan }

with test_tabs

fn add_call(tab: BrowserTab, caller: Str, share: Str, callee: Str) {
  tab.type("New call from", caller)
  tab.type("New call to", callee)
  tab.type("New call's share", share)
  tab.click("Add a call")
}

fn add_service(tab: BrowserTab, name: Str, ceiling: Str) {
  tab.click("Add a service")
  enter(tab, "Ceiling of New service", ceiling)
  enter(tab, "Name of New service", name)
}

fn details(tab: BrowserTab) -> List<Text> { tab.texts(css(".clash-card > small")) }

// The plan as it's drawn and as it's saved, and whether there's a step to undo and to redo.
fn plan_and_history(tab: BrowserTab) -> (List<Text>, Text?, Bool, Bool) {
  shown = tab.texts(css(".timeline, .sidebar"))
  (shown, tab.stored(:local, "plan"), tab.is_enabled("Undo"), tab.is_enabled("Redo"))
}

fn expect_refusal(tab: BrowserTab, reason: Str, attempt: fn()) {
  before = plan_and_history(tab)
  attempt()
  expect tab.texts(css(".toast")).size == 1 and tab.has_text(css(".toast"), reason)
  expect plan_and_history(tab) == before
  tab.click("Dismiss")
}

test "the clashes and fits follow a ceiling, and only an edit that's made is a step to undo" {
  tab = edit_sample()
  enter(tab, "Ceiling of Database", "850")
  expect sentences(tab)[0].ends_with("Database past its ceiling from 23:54 to 00:36.")
  expect details(tab)[0] == "Up to 851 req/s, which is 1 over."
  enter(tab, "Ceiling of Database", "851")
  expect sentences(tab) == [catalog_clash]
  expect fit_summary(tab) == "Fits if it starts 22:00–00:40 or 02:20–03:40."

  for typed in ["0", "100001", "7.5", "lots", "", "-5", "99999999999999999999"] {
    expect_refusal(tab, "A ceiling has to be a whole number from 1 to 100,000.", () => {
      enter(tab, "Ceiling of Database", typed)
    })

    expect tab.value("Ceiling of Database") == "851"
  }

  enter(tab, "Ceiling of Database", "0851")
  tab.click("Undo")
  tab.click("Undo")
  expect tab.value("Ceiling of Database") == "750" and tab.is_disabled("Undo")
  expect_refusal(tab, "A ceiling", () => enter(tab, "Ceiling of Database", "0"))
}

test "a service can be removed with its calls, but only once no run is aimed at it" {
  tab = edit_sample()
  before = sentences(tab)
  others = tab.texts(css(".lane .caption"))[..4]
  expect_refusal(tab, "Payments can't be removed while Refund batch is aimed at it.", () => {
    tab.click("Remove Payments")
  })

  tab.press_in("Start of Refund batch", "delete")
  tab.click("Choose Checkout rush")
  tab.click("Remove Payments")
  expect tab.count(css(".call")) == 6 and tab.texts(css(".lane .caption")) == others
  expect tab.texts(css(".node")).has("Database 12%")
  expect strips(tab).has("Database peak 490 of 750 req/s") and sentences(tab) == [catalog_clash]
  tab.press("ctrl+z")
  expect strips(tab).size == 7 and tab.count(css(".call")) == 8 and sentences(tab) == before
}

test "a service's new name is numbered if it's taken, ignored if it's blank, and shown everywhere" {
  tab = edit_sample()
  enter(tab, "Name of Catalog", " ")
  expect tab.value("Name of Catalog") == "Catalog" and tab.is_disabled("Undo")
  enter(tab, "Name of Catalog", "cache")
  expect tab.value("Name of cache 2") == "cache 2"
  expect tab.texts(css(".lane .caption"))[2] == "Catalog crawl cache 2 · 01:10–03:30"
  expect sentences(tab)[1] == catalog_clash.replace("push Catalog", "push cache 2")
  tab.type("Aimed at", "cache 2")
  pick_from_more(tab, "Copy the schedule")
  expect tab.copied()?.contains("Checkout rush: 780 req/s at cache 2,") == true
}

test "a system has 1 to 12 services" {
  tab = open_plan(Plan { system: System(), runs: [] })
  tab.click("Edit the system")
  expect_refusal(tab, "A system needs at least one service.", () => tab.click("Remove New service"))
  for _ in 0..11 { tab.click("Add a service") }
  expect tab.is_focused("Name of New service 12")
  expect strips(tab)[11] == "New service 12 peak 0 of 1,000 req/s"
  expect_refusal(tab, "A system can have at most 12 services.", () => tab.click("Add a service"))
}

test "no key that's pressed in the panel reaches the chosen run" {
  tab = edit_sample()
  before = plan_and_history(tab)
  for key in ["delete", "d", "f", "n", "escape"] { tab.press_in("Remove Cache", key) }
  expect plan_and_history(tab) == before
}

test "a share over 100% shows at once, after a reload and in a second tab" {
  tab = edit_sample()
  second = open_tab("/")
  enter(tab, "Ceiling of Database", "2,000")
  enter(tab, "Share from Catalog to Database", "200%")
  expect tab.texts(css(".node")).has("Database 114%")
  expect fit_summary(tab) == "Fits if it starts 02:40–03:40."
  expect details(tab) == [
    "Up to 2,570 req/s, which is 570 over.",
    "Up to 2,450 req/s, which is 450 over.",
    "Up to 1,225 req/s, which is 125 over.",
  ]
  expect sentences(tab) == [
    "Browse soak and Checkout rush push Database past its ceiling from 23:45 to 00:45.",
    "Catalog crawl and Search spike push Database past its ceiling from 01:50 to 02:06.",
    catalog_clash,
  ]

  shown = sentences(tab)
  tab.reload()
  expect sentences(tab) == shown and sentences(second) == shown
}

test "a new service gets its share, the most shared comes first, and a fifth call is refused" {
  tab = edit_sample()
  add_service(tab, "Gateway", "1000")
  add_call(tab, "Gateway", "100", "Storefront")
  add_service(tab, "Replica", "400")
  add_call(tab, "Database", "50", "Replica")
  expect sentences(tab).size == 3
    and sentences(tab)[1]
      == "Browse soak and Checkout rush push Replica past its ceiling from 23:53 to 00:37."
  expect strips(tab)[0] == "Replica peak 426 of 400 req/s"

  route = "Gateway → Storefront → Catalog → Database → Replica → Cache"
  expect_refusal(tab, "That would make a route of 5 calls, and the most is 4: {route}.", () => {
    add_call(tab, "Replica", "10", "Cache")
  })
}

test "a loop, a repeated call and a share outside its limits are refused" {
  tab = edit_sample()
  expect_refusal(tab, "would make a loop: Database → Search → Catalog → Database.", () => {
    add_call(tab, "Database", "10", "Search")
  })

  expect_refusal(tab, "a loop: Cache → Cache.", () => add_call(tab, "Cache", "10", "Cache"))
  expect_refusal(
    tab,
    "Search already calls Catalog.",
    () => add_call(tab, "Search", "1", "Catalog"),
  )

  reason = "A share has to be a whole percentage from 1 to 500."
  for typed in ["0", "501", "7.5", "half"] {
    expect_refusal(tab, reason, () => add_call(tab, "Search", typed, "Cache"))
    expect_refusal(tab, reason, () => enter(tab, "Share from Search to Catalog", typed))
  }
}

test "Escape takes back a new call's share, Enter adds the call, and Ctrl+Z leaves the share" {
  set_time_limit(120s)
  tab = open_in_chromium()
  before = sentences(tab)
  tab.click("Edit the system")
  tab.type("New call from", "Search")
  tab.type("New call to", "Cache")
  tab.type("New call's share", "30")
  tab.press("escape")
  expect tab.value("New call's share") == "100"

  enter(tab, "New call's share", "90")
  expect tab.value("Share from Search to Cache") == "90"
  expect strips(tab).has("Cache peak 1,603 of 1,500 req/s")
  expect sentences(tab)
    == before + ["Catalog crawl and Search spike push Cache past its ceiling from 01:53 to 01:57."]
  tab.press("ctrl+z")
  expect sentences(tab) == before and tab.value("New call's share") == "90"
}

test "removing a call takes away just its traffic" {
  tab = edit_sample()
  tab.click("Remove the call from Payments to Database")
  expect tab.texts(css(".node.used"))
    == ["Checkout 100%", "Catalog 30%", "Payments 60%", "Cache 15%", "Database 12%"]
  expect tab.count(css(".call")) == 7 and sentences(tab) == [catalog_clash]
}

test "a new call never names a service that another tab has removed" {
  (tab, second) = (edit_sample(), edit_sample())
  tab.type("New call to", "Cache")
  second.click("Remove Cache")
  tab.click("Add a call")
  expect second.value("Share from Storefront to Database") == "100" and strips(second).size == 6
}

test "only removing every run keeps her system, and each way of starting over can be undone" {
  tab = edit_sample()
  sample = strips(tab)
  enter(tab, "Name of Catalog", "cache")
  pick_from_more(tab, "Remove every run")
  expect names(tab) == [] and strips(tab)[2] == "cache 2 peak 0 of 1,100 req/s"
  pick_from_more(tab, "Restore the sample night")
  expect names(tab).size == 5 and strips(tab) == sample
  pick_from_more(tab, "Start a new system")
  expect names(tab) == [] and strips(tab) == ["New service peak 0 of 1,000 req/s"]
  expect tab.is_visible("No service calls another yet.")

  tab.click("Undo")
  expect strips(tab) == sample
  tab.click("Undo")
  tab.click("Undo")
  expect names(tab).size == 5 and strips(tab)[2] == "cache 2 peak 1,225 of 1,100 req/s"
}

test "a new run is aimed at the service named Search, or else at the oldest" {
  tab = edit_sample()
  pick_from_more(tab, "Remove every run")
  tab.click("Remove Storefront")
  tab.click("Remove Search")
  add_service(tab, "Finder", "1000")
  tab.click("Add a run")
  enter(tab, "Name of Finder", "search")
  tab.press_in("Add a run", "n")
  expect tab.texts(css(".lane small")) == ["Checkout · 22:00–23:00", "search · 22:00–23:00"]
}

// A new system in which A calls B, B calls C and so on, with one run that has no hold.
fn open_chain(shares: [Int], last_ceiling: Str, peak: Str) -> BrowserTab {
  tab = edit_sample()
  pick_from_more(tab, "Start a new system")
  enter(tab, "Ceiling of New service", "2000")
  enter(tab, "Name of New service", "A")
  letters = ["A", "B", "C", "D", "E"]
  for i, share in shares {
    add_service(tab, letters[i + 1], if i + 1 == shares.size { last_ceiling } else { "2000" })
    add_call(tab, letters[i], "{share}", letters[i + 1])
  }

  tab.click("Add a run")
  enter(tab, "Ramp in min", "35")
  enter(tab, "Peak in req/s", peak)
  enter(tab, "Hold in min", "0")
  tab
}

test "a few millionths of a request over, at the end of four calls, is a clash" {
  tab = open_chain([61, 63, 89, 93], "299", "940")
  expect tab.texts(css(".lane small")) == ["A · 22:00–23:10"]
  expect sentences(tab) == ["New run alone pushes E past its ceiling from 22:34 to 22:36."]
  expect details(tab) == ["Up to 300 req/s, which is 1 over."]
  expect fit_summary(tab).starts_with("No start fits: by itself it takes E past its ceiling.")
  expect tab.texts(css(".node")) == ["A 100%", "B 61%", "C 38.43%", "D 34.21%", "E 31.81%"]
}

test "110% of 110% of 100 is exactly 121, and is no clash" {
  tab = open_chain([110, 110], "121", "100")
  expect strips(tab)[0] == "C peak 121 of 121 req/s" and sentences(tab) == []
  expect fit_summary(tab) == "Fits if it starts 22:00–04:50."
  enter(tab, "Peak in req/s", "9999")
  enter(tab, "Hold in min", "33")
  enter(tab, "Ramp in min", "soon")
  expect dial_readings(tab) == ["22:00", "35 min", "1,500 req/s", "35 min"]
}
