import ./helpers { sample_service }
import ./model { Seed }
import ./sample

fn on_database(start: night.Stepped, ramp: run.Ramp, peak: run.Peak, hold: run.Hold) -> Run {
  Run { name: "A run", target: sample.database, start, ramp, peak, hold }
}

test "runs that are aimed at different services add up behind them" {
  runs: Runs = [
    Run { ..on_database(0, 10, 1000, 30), target: sample.search },
    Run { ..on_database(0, 10, 500, 30), target: sample.checkout },
  ]
  expect total(runs, sample_service(sample.database), 20) == (200 + 330) * units_per_request
}

test "reaching a ceiling isn't passing it" {
  expect not is_over([on_database(0, 10, 750, 30)], sample_service(sample.database), 20)
  expect is_over([on_database(0, 10, 751, 30)], sample_service(sample.database), 20)
}

test "a handover that stays exactly on the ceiling is never over, though neither ramp is whole" {
  runs: Runs = [on_database(0, 35, 750, 0), on_database(35, 35, 750, 0)]
  for minute in 0..night.length {
    expect not is_over(runs, sample_service(sample.database), minute)
  }
}

test "a few seconds over, in the middle of a ramp, count for the minutes on both sides" {
  // At minute 30 the long ramp has reached 350, and the spike's tip adds 401.
  runs: Runs = [on_database(0, 60, 700, 0), on_database(25, 5, 401, 0)]
  for minute in 0..night.length {
    expect is_over(runs, sample_service(sample.database), minute) == (minute is 29 | 30)
  }
}

test "the highest point is the first minute that no other tops" (seeds: List<Seed>, number: u8) {
  runs = model.runs_from(seeds, sample.sample_system)
  service = sample_service(Int(number) % 7)
  totals = List.filled_by(night.length + 1, minute => total(runs, service, minute))
  top = highest(runs, service, 0, night.length)
  expect totals.max() == top and totals.find(top) == highest_point(runs, service, 0, night.length)
}
