import ./clashes { find_clashes }
import ./drops { dropped }
import ./helpers { heavy, sample_services }
import ./model { Seed, SystemSeed }
import ./sample
import ./services { services_of }

fn steps_between(first: Stepped, last: Stepped) -> List<Stepped> {
  List.filled_by((last - first) / 5 + 1, i => first + 5 * i)
}

test "a run that's alone fits wherever it ends by morning" {
  expect fitting_starts([heavy], sample_services, 0) == steps_between(0, 420)
}

test "a run that passes a ceiling by itself fits nowhere" {
  expect fitting_starts([Run { ..heavy, peak: 751 }], sample_services, 0) == []
}

test "a run overloads a service by itself only past its ceiling, and the oldest is named" {
  expect first_overloaded_alone(heavy, sample_services) is none
  expect first_overloaded_alone(Run { ..heavy, peak: 751 }, sample_services)?.name == "Database"

  // This passes the ceilings of Checkout, Payments and Database.
  rush = Run { ..heavy, target: sample.checkout, peak: 1500 }
  expect first_overloaded_alone(rush, sample_services)?.name == "Checkout"
}

test "one run may climb while another falls" {
  expect fitting_starts([heavy, heavy], sample_services, 1)
    == steps_between(0, 150) + steps_between(250, 420)
}

test "a clash between others only keeps out a run that reaches its service" {
  tiny = Run { ..heavy, peak: 10 }
  expect fitting_starts([heavy, heavy, tiny], sample_services, 2)
    == steps_between(0, 145) + steps_between(255, 420)
  expect fitting_starts([heavy, heavy, Run { ..tiny, target: sample.cache }], sample_services, 2)
    == steps_between(0, 420)
}

test "a start fits exactly when dropping the run there leaves it out of every clash" (
  seeds: [Seed; 4],
  system_seed: SystemSeed?,
) {
  system = system_seed?.system() else sample.sample_system
  (runs, all) = (model.runs_from(seeds, system), services_of(system))
  fitting = fitting_starts(runs, all, 0)
  expect fitting == fitting.sorted()
  for start in steps_between(0, runs[0].latest_start()) {
    after = dropped(runs, 0, start)
    expect fitting.has(start) == not find_clashes(after, all).any(clash => clash.involves(after[0]))
  }
}
