// The most services, calls and runs that there can be, with the highest shares and the most routes.
import test_tabs { css }
import ./calls { Call, Percent }
import ./helpers { fit_summary, hours, open_plan, pull, strips }
import ./plan { Plan }
import ./run { Run }
import ./system { Ceiling, Entry, System }

with test_tabs

// Its levels have 1, 3, 3, 3 and 1 services, and each calls all of the next. The twelfth is alone.
fn largest_system(percent: Percent, ceiling: Ceiling) -> System {
  var calls = List<Call>()
  for caller in 0..11 {
    for callee in 0..11 {
      if level(callee) == level(caller) + 1 { calls.push(Call { caller, callee, percent }) }
    }
  }

  entries = List.filled_by(12, id => Entry { id, name: "Service {id}", ceiling })
  System.of(entries, calls) else panic("it's within the limits")
}

fn level(id: Int) -> Int { (id + 2) / 3 }

const flat_out = Run { name: "Flat out", target: 0, start: 0, ramp: 55, peak: 1500, hold: 240 }

test "the highest total that there can be is exact and red, and no more calls can be added" {
  tab = open_plan(Plan { system: largest_system(500, 1), runs: List.filled(16, flat_out) })

  // 27 routes each carry 625 times the 24,000 that's sent.
  expect strips(tab)[0] == "Service 10 peak 405,000,000 of 1 req/s"
  expect tab.texts(css(".senders div")).has("Flat out 25,312,500 req/s")
  band = tab.bounding_box(css("#service-10 .clash-band"))
  expect (band.height - tab.bounding_box(css("#service-10 .plot")).height).abs() < 1.0

  tab.click("Edit the system")
  tab.click("Add a call")
  expect tab.has_text(css(".toast"), "A system can have at most 24 calls.")
  expect tab.count(css(".call")) == 24 and tab.count(css(".system td input")) == 2 * 12 + 24
}

// `stet profile` times this. Every run is in a clash, and has a move to offer.
test "a run is dragged through the largest night" {
  set_time_limit(120s)
  system = largest_system(99, 100_000)
  runs = List.filled_by(16, i => Run {
    ..flat_out,
    start: 5 * i,
    ramp: 5 + i % 12 * 5,
    peak: 260,
    hold: 100,
  })

  tab = open_plan(Plan { system, runs })
  tab.click("Edit the system")
  pull(tab, "Start of Flat out 2", minutes: 5)
  for i in 0..12 {
    tab.point_at(css(".lane:nth-child(2) .track"), 110.0 + F64(i % 4) * 10.0, 20.0)
  }

  tab.pointer_up()
  pull(tab, "Start of Flat out", minutes: 10)
  expect hours(tab)[0] == "22:10–00:00" and tab.count(css(".fixes button")) == 16
}

test "a run pushes the 15 that wait for it through the largest night" {
  set_time_limit(120s)
  first = Run { ..flat_out, ramp: 10, peak: 260, hold: 100 }
  waiting = List.filled_by(15, i => Run { ..first, start: 120, ramp: 5 + i % 12 * 5, waits_for: 0 })
  tab = open_plan(Plan { system: largest_system(99, 100_000), runs: [first] + waiting })
  tab.click("Edit the system")
  pull(tab, "Start of Flat out", minutes: 5)
  for i in 0..12 {
    tab.point_at(css(".lane:first-child .track"), 120.0 + F64(i) * 30.0, 20.0)
  }

  // The longest of them takes 220 minutes.
  expect hours(tab)[0] == "00:20–02:20" and hours(tab)[1..].all(span => span.starts_with("02:20"))
}

test "with the longest names and figures, nothing is cut off and the top strips stay in view" {
  set_time_limit(120s)
  tab = open_plan(Plan { system: largest_system(500, 100_000), runs: List.filled(16, flat_out) })
  saved = tab.stored(:local, "plan") else ""
  tab.store(:local, "plan", saved.replace("Service ", "W".repeat(38)))
  tab.reload()
  tab.resize(1366, 768)
  third = tab.bounding_boxes(css(".strip"))[2]
  expect third.y + third.height <= tab.bounding_box(css(".editor")).y
  for i, box in tab.bounding_boxes(css(".node")) {
    expect box.width <= tab.bounding_boxes(css(".node rect"))[i].width
  }

  tab.click("Edit the system")
  for width in [340, 700, 1024, 1366] {
    tab.resize(width, 800)
    for part in [
      "html", ".system", "div:has(> table)", ".system .figure", ".clash-card", ".caption",
    ] {
      expect not tab.overflows_horizontally(css(part))
    }
  }
}

test "a sentence that names 14 waiting runs leaves the top strips in view, and fits a phone" {
  set_time_limit(120s)
  first = Run { ..flat_out, ramp: 10, hold: 40 }
  waiting = Run { ..first, name: "W".repeat(38), start: 60, peak: 10, waits_for: 0 }
  runs = [first, Run { ..first, name: "In the way" }] + List.filled(14, waiting)
  tab = open_plan(Plan { system: largest_system(1, 2000), runs })
  tab.click("Choose Flat out")
  expect fit_summary(tab).ends_with("W 13 and {waiting.name} 14 wait for it.")
  tab.resize(1366, 768)
  third = tab.bounding_boxes(css(".strip"))[2]
  expect third.y + third.height <= tab.bounding_box(css(".editor")).y

  tab.resize(340, 640)
  expect tab.bounding_box(css(".editor")).height < 320.0
  expect not tab.overflows_horizontally(css("html, .fits p"))
}
