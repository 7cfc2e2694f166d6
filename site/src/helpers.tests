import json
import test_tabs { BrowserTab, css, open_blank_tab, open_tab }
import ./calls { ServiceId }
import ./dials { Dial }
import ./load { Runs }
import ./plan { Plan }
import ./run { Run }
import ./sample
import ./services { Service, services_of }

// It takes the database exactly to its ceiling, from 01:30 to 02:10.
pub const heavy = Run {
  name: "Heavy",
  target: sample.database,
  start: 200,
  ramp: 10,
  peak: 750,
  hold: 40,
}

pub const other = Run { ..heavy, name: "Other", start: 0 }

// It runs from 01:20 to 02:20, and waits for the plan's second run, which is usually `other`.
pub const after_other = Run { ..heavy, waits_for: 1 }

// The sample night's two clashes.
pub const database_clash =
  "Browse soak and Checkout rush push Database past its ceiling from 23:52 to 00:38."

pub const catalog_clash =
  "Catalog crawl and Search spike push Catalog past its ceiling from 01:52 to 02:01."

pub const sample_services = services_of(sample.sample_system)

pub fn sample_service(id: ServiceId) -> Service { sample_services[id] }

pub fn on_sample(runs: Runs) -> Plan { Plan { system: sample.sample_system, runs } }

pub fn open_with(runs: Runs) -> BrowserTab { open_plan(on_sample(runs)) }

pub fn open_plan(plan: Plan) -> BrowserTab { open_saved(json.encode(plan)) }

pub fn open_saved(text: Str) -> BrowserTab {
  tab = open_blank_tab()
  tab.store(:local, "plan", text)
  tab.visit("/")
  tab
}

// Opens these runs, and chooses the one that's named Heavy.
pub fn choose_heavy(runs: Runs) -> BrowserTab {
  tab = open_with(runs)
  tab.click("Choose Heavy")
  tab
}

// Asking about layout moves a test to Chromium, which has real sliders and lists, checks a field's
// length, and has an undo of its own.
pub fn use_chromium(tab: BrowserTab) { _ = tab.bounding_box(css("h1")) }

pub fn open_in_chromium() -> BrowserTab {
  tab = open_tab("/")
  use_chromium(tab)
  tab
}

// The sample night, with the system's panel open.
pub fn edit_sample() -> BrowserTab {
  tab = open_tab("/")
  tab.click("Edit the system")
  tab
}

// The sample night, with Search spike chosen. It waits for Catalog crawl, so it starts at 03:30.
pub fn open_with_spike_waiting() -> BrowserTab {
  tab = open_tab("/")
  make_wait(tab, "Search spike", "Catalog crawl")
  tab
}

// That same night in Chromium, with Catalog crawl chosen.
pub fn choose_awaited_crawl() -> BrowserTab {
  tab = open_with_spike_waiting()
  use_chromium(tab)
  tab.click("Choose Catalog crawl")
  tab
}

pub fn make_wait(tab: BrowserTab, run: Str, first: Str) {
  tab.click("Choose {run}")
  tab.type("Waits for", first)
}

pub fn pick_from_more(tab: BrowserTab, item: Str) {
  tab.click("More")
  tab.click(item)
}

pub fn enter(tab: BrowserTab, field: Str, text: Str) {
  tab.type(field, text)
  tab.press("enter")
}

pub fn sentences(tab: BrowserTab) -> List<Text> { tab.texts(css(".clash-card p")) }

// It has the chosen run's name, or is empty.
pub fn chosen(tab: BrowserTab) -> List<Text> { tab.texts(css(".lane.chosen strong")) }

pub fn names(tab: BrowserTab) -> List<Text> { tab.texts(css(".lane strong")) }

// When each run starts and ends, as in "01:20–02:20".
pub fn hours(tab: BrowserTab) -> List<Text> { tab.texts(css(".lane .span")) }

// Each lane that waits, as in "Heavy after Other".
pub fn waits(tab: BrowserTab) -> List<Text> {
  waiting = tab.texts(css(".lane:has(.wait) strong"))
  after = tab.texts(css(".lane .wait"))
  List.filled_by(after.size, i => "{waiting[i]} {after[i]}")
}

// Each strip's caption, as in "Database peak 851 of 750 req/s".
pub fn strips(tab: BrowserTab) -> List<Text> { tab.texts(css(".strip .caption")) }

// The option that "Waits for" shows.
pub fn picked(tab: BrowserTab) -> List<Text> { tab.texts(css("#waits-for option:checked")) }

pub fn underlined(tab: BrowserTab) -> List<Text> { tab.texts(css(".underline")) }

pub fn fit_summary(tab: BrowserTab) -> Text { tab.texts(css(".fits p")).join("") }

// What the chosen run's start, ramp, peak and hold read.
pub fn dial_readings(tab: BrowserTab) -> List<Text> {
  var readings = tab.texts(css(".dial b"))
  for i in 1..readings.size {
    readings[i] = "{tab.value(css(".dial:nth-child({i + 1}) b input"))} {readings[i]}"
  }

  readings
}

// How wide this many minutes are in a lane.
pub fn pixels_for(tab: BrowserTab, minutes: Int) -> F64 {
  F64(minutes) * tab.bounding_box(css(".lane:first-child .track")).width / 480.0
}

// Presses low in the target and drags from there, without letting go.
pub fn pull(tab: BrowserTab, target: Str, minutes: Int = 0, pixels_down: F64 = 0.0) {
  pixels_across = pixels_for(tab, minutes)
  box = tab.bounding_box(target)
  (x, y) = (box.width / 2.0, box.height * 0.8)
  tab.point_at(target, x, y)
  tab.pointer_down()
  tab.point_at(target, x + pixels_across, y + pixels_down)
}

const knob_width = 16.0

// Where the middle of a slider's knob is, or would be, at this value.
pub fn place_of(tab: BrowserTab, dial: Dial, value: Int) -> (F64, F64) {
  box = tab.bounding_box(dial.label)
  part = F64(value - dial.least) / F64(dial.most - dial.least)
  (knob_width / 2.0 + part * (box.width - knob_width), box.height / 2.0)
}

// Presses the mouse on a slider at the first value, and slides it to each of the rest, without
// letting go.
pub fn slide(tab: BrowserTab, dial: Dial, values: [Int]) {
  slide_on(tab, dial, values[0])
  tab.pointer_down()
  for value in values[1..] { slide_on(tab, dial, value) }
}

// Moves the mouse on to a value, whether or not the slider still follows it.
pub fn slide_on(tab: BrowserTab, dial: Dial, value: Int) {
  (x, y) = place_of(tab, dial, value)
  tab.point_at(dial.label, x, y)
}

// Puts a finger on a slider at one value, and slides it to another, without lifting it.
pub fn slide_finger(tab: BrowserTab, dial: Dial, from: Int, to: Int) {
  (x, y) = place_of(tab, dial, from)
  tab.finger_down(dial.label, x, y)
  slide_finger_on(tab, dial, to)
}

pub fn slide_finger_on(tab: BrowserTab, dial: Dial, value: Int) {
  (x, y) = place_of(tab, dial, value)
  tab.finger_move(dial.label, x, y)
}
