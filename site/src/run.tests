import ./helpers { sample_service }
import ./sample

const search = Run {
  name: "Search",
  target: sample.search,
  start: 60,
  ramp: 20,
  peak: 800,
  hold: 30,
}

test "traffic climbs, holds and falls" {
  minutes = [0, 60, 61, 70, 80, 110, 115, 130, 480]
  expected = [0, 0, 40, 400, 800, 800, 600, 0, 0]
  for i, minute in minutes {
    expect search.traffic(sample_service(sample.search), minute) == expected[i] * units_per_request
  }
}

test "the services behind the target get their shares, and the others get nothing" {
  expect search.traffic(sample_service(sample.catalog), 90) == 400 * units_per_request
  expect search.traffic(sample_service(sample.database), 90) == 160 * units_per_request
  expect search.traffic(sample_service(sample.checkout), 90) == 0
}

test "a ramp that doesn't divide the peak loses nothing to rounding" {
  run = Run { ..search, ramp: 35, peak: 100 }
  expect 35 * run.traffic(sample_service(sample.database), 61) == 20 * units_per_request
}
