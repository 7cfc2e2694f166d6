import ./model { Seed }
import ./sample

const late = Run { name: "Late", target: sample.search, start: 400, ramp: 10, peak: 500, hold: 35 }

test "a dial goes to the nearest step" {
  expect Dial.start.turn(late, 62).start == 60
  expect Dial.start.turn(late, 63).start == 65
  expect Dial.peak.turn(late, 746).peak == 750
}

test "a run stops growing or moving at the ends of the night" {
  expect Dial.start.turn(late, -50).start == 0
  expect Dial.start.turn(late, 470).start == 425
  expect Dial.hold.turn(late, 240).hold == 60
  expect Dial.ramp.turn(late, 60).ramp == 20
}

test "any number at all leaves a dial within its range" (seed: Seed, dial: Dial, wanted: Int) {
  expect dial.least <= dial.read(dial.turn(seed.run(sample.sample_system), wanted)) <= dial.most
}
