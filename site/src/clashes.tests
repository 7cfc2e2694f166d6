import ./helpers { sample_service, sample_services }
import ./model { Seed, SystemSeed }
import ./sample
import ./services { services_of }

const search = Run {
  name: "Search",
  target: sample.search,
  start: 0,
  ramp: 10,
  peak: 1000,
  hold: 100,
}

const checkout = Run {
  name: "Checkout",
  target: sample.checkout,
  start: 30,
  ramp: 20,
  peak: 800,
  hold: 10,
}

const backfill = Run {
  name: "Backfill",
  target: sample.database,
  start: 0,
  ramp: 5,
  peak: 100,
  hold: 100,
}

test "an empty night has no clashes" { expect find_clashes([], sample_services) == [] }

test "runs that are each within their own ceilings clash on the service that they share" {
  expect find_clashes([search, checkout], sample_services) == []

  // Checkout's 528 has room for 450, which it passes 17.05 minutes into its ramp.
  expect find_clashes([search, checkout, backfill], sample_services)
    == [Clash { service: sample_service(sample.database), from: 47, to: 63 }]
}

test "a clash can begin in the night's first minute, and end in its last" {
  early = Run { ..backfill, peak: 1500, hold: 0 }
  late = Run { ..early, start: 470 }
  expect find_clashes([late, late, late, early, early, early], sample_services) == [
    Clash { service: sample_service(sample.database), from: 0, to: 10 },
    Clash { service: sample_service(sample.database), from: 470, to: 480 },
  ]
}

test "a run isn't blamed if it ends as the clash begins, starts as it ends, or goes elsewhere" {
  expect not Clash { service: sample_service(sample.database), from: 80, to: 90 }.involves(checkout)
  expect Clash { service: sample_service(sample.database), from: 79, to: 90 }.involves(checkout)
  expect not Clash { service: sample_service(sample.database), from: 20, to: 30 }.involves(checkout)
  expect not Clash { service: sample_service(sample.search), from: 40, to: 50 }.involves(checkout)
}

test "the minutes that are marked are those of the slow model" (
  seeds: [Seed; 4],
  system_seed: SystemSeed?,
) {
  system = system_seed?.system() else sample.sample_system
  runs = model.runs_from(seeds, system)
  found = find_clashes(runs, services_of(system))
  for service in system.entries {
    is_over = model.minutes_over(runs, system, service)
    for minute in 0..night.length {
      marks =
        found.count(clash => clash.service.id == service.id and clash.from <= minute < clash.to)
      expect marks == if is_over[minute] { 1 } else { 0 }
    }
  }
}

test "clashes come in order, and none is split in two" (
  seeds: List<Seed>,
  system_seed: SystemSeed?,
) {
  system = system_seed?.system() else sample.sample_system
  found = find_clashes(model.runs_from(seeds, system), services_of(system))
  for i, clash in found {
    for later in found[i + 1..] {
      expect clash.from <= later.from
      expect clash.service != later.service or clash.to < later.from
    }
  }
}
