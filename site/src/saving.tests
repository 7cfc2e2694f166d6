import json
import test_tabs { BrowserTab, css, role }
import ./endings { saved_settings, settings }
import ./helpers {
  choose_heavy, heavy, hours, names, on_sample, open_saved, other, pull, sample_services, slide,
  strips, waits,
}
import ./night
import ./plan { Plan }
import ./run { Run }

with test_tabs

fn says_unreadable(tab: BrowserTab) -> Bool {
  tab.texts(role(:alert)).any(text => text.contains("couldn't be read"))
}

test "she's told if the sample stands in for her plan, until she changes it" {
  unreadable = json.encode(on_sample([heavy, other])).replace("750", "1750")
  tab = open_saved(unreadable)
  expect names(tab).size == 5 and says_unreadable(tab)
  tab.click("Add a run")
  expect not says_unreadable(tab) and tab.stored(:local, "plan.unread") == unreadable
}

test "whatever is saved, the page shows it or says that it can't, and leaves it as it is" (
  at: u16,
  lost: u8,
) {
  whole = json.encode(on_sample([heavy, other]))
  from = Int(at) % whole.size
  text = "{whole.first_bytes(from)}{whole[min(from + Int(lost) % 4, whole.size)..]}"
  tab = open_saved(text)
  if json.try_decode<Plan>(text) is some(saved) {
    expect hours(tab) == saved.runs.map(run => night.span(run.start, run.end()))
    expect not says_unreadable(tab)
  } else {
    expect says_unreadable(tab)
  }

  tab.reload()
  expect tab.stored(:local, "plan") == text
}

test "a plan that was saved before systems could be edited opens on the sample system" {
  service = sample_services[each(0..7)].name
  run = `{"name":"Old","target":"TARGET","start":200,"ramp":10,"peak":650,"hold":40}`
  tab = open_saved(`{"runs":[RUN]}`.replace("RUN", run.replace("TARGET", service.lower_ascii())))
  expect tab.texts(css(".lane .caption")) == ["Old {service} · 01:20–02:20"]
  expect strips(tab).any(text => text.starts_with("{service} peak 650 of"))
  expect tab.count(css(".call")) == 8 and not says_unreadable(tab)
}

test "a saved plan with a loop, a missing target or a number out of range is unreadable" {
  whole = json.encode(on_sample([heavy]))
  damages: List<(Text, Text)> = [
    (`"calls":[`, `"calls":[{"caller":6,"callee":1,"percent":5},`),
    (`"target":6`, `"target":9`),
    (`"ceiling":750`, `"ceiling":0`),
    (`"percent":90`, `"percent":501`),
  ]
  (sound, damaged) = damages[each(0..damages.size)]
  tab = open_saved(whole.replace(sound, damaged))
  expect names(tab).size == 5 and says_unreadable(tab)
}

test "a saved system's names are mended, and a service may share its name with a run" {
  saved = json.encode(on_sample([heavy]))
  tab = open_saved(
    saved.replace("Database", "CACHE").replace("Catalog", " ").replace("Payments", "Heavy")
  )
  expect tab.texts(css(".strip strong"))[..4] == ["CACHE 2", "Cache", "Unnamed service", "Heavy"]
  expect tab.texts(css(".lane .caption")) == ["Heavy CACHE 2 · 01:20–02:20"]
}

test "a plan that was saved before runs could wait opens with no waits, and no notice" {
  tab = open_saved(
    `{"stet_version":2,"system":{"services":[{"id":0,"name":"Mail","ceiling":900}],"calls":[]},`
      + `"runs":[{"name":"Warm","target":0,"start":0,"ramp":10,"peak":650,"hold":40},`
      + `{"name":"Test","target":0,"start":60,"ramp":10,"peak":650,"hold":40}]}`
  )
  expect tab.texts(css(".lane .caption")) == ["Warm Mail · 22:00–23:00", "Test Mail · 23:00–00:00"]
  expect not says_unreadable(tab)
}

test "a saved plan that breaks a rule of waiting is unreadable" {
  second = Run { ..heavy, name: "Second", start: 60, waits_for: 0 }
  whole = json.encode(on_sample([other, second, Run { ..heavy, name: "Third", peak: 740 }]))
  tab = open_saved(whole)
  expect waits(tab) == ["Second after Other"] and not says_unreadable(tab)

  damages: List<(Text, Text)> = [
    (`"waits_for":0`, `"waits_for":1`),  // It waits for itself,
    (`"waits_for":0`, `"waits_for":3`),  // or for a run that isn't there,
    (`"waits_for":0`, `"waits_for":-1`),
    (`"start":60`, `"start":55`),                // or starts too soon,
    (`"peak":740`, `"peak":740,"waits_for":1`),  // or is waited for.
  ]
  (sound, damaged) = damages[each(0..damages.size)]
  tab.store(:local, "plan", whole.replace(sound, damaged))
  tab.reload()
  expect names(tab).size == 5 and waits(tab) == [] and says_unreadable(tab)
}

test "whatever is on show when she leaves is there when she comes back" {
  set_time_limit(120s)
  tab = choose_heavy([heavy])
  before = settings(tab)
  match each("name", "number", "run", "handle", "slider") {
    "name" => tab.type("Name", "Light")
    "number" => tab.type("Peak in req/s", "300")
    "run" => pull(tab, "Start of Heavy", minutes: 30)
    "handle" => pull(tab, css(".handle.hold"), minutes: 30)
    else => slide(tab, :peak, [heavy.peak, 1000])
  }

  shown = settings(tab)
  expect shown != before
  match each("reload", "hide", "close") {
    "reload" => tab.reload()
    "hide" => tab.hide()
    else => tab.close()
  }

  expect saved_settings() == shown
}
