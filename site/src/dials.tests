import ./model { Seed }
import ./sample

const late = Run { name: "Late", target: sample.search, start: 400, ramp: 10, peak: 500, hold: 35 }
const all_night = Leeway { from: 0, to: night.length }

test "a dial goes to the nearest step" {
  expect Dial.start.turn(late, 62, all_night).start == 60
  expect Dial.start.turn(late, 63, all_night).start == 65
  expect Dial.peak.turn(late, 746, all_night).peak == 750
}

test "a run stops growing or moving at the ends of the night" {
  expect Dial.start.turn(late, -50, all_night).start == 0
  expect Dial.start.turn(late, 470, all_night).start == 425
  expect Dial.hold.turn(late, 240, all_night).hold == 60
  expect Dial.ramp.turn(late, 60, all_night).ramp == 20
}

test "a run stops growing or moving at the ends of a leeway that's less than the night" {
  leeway = Leeway { from: 390, to: 470 }
  expect Dial.start.turn(late, 0, leeway).start == 390
  expect Dial.start.turn(late, 470, leeway).start == 415
  expect Dial.hold.turn(late, 240, leeway).hold == 50
  expect Dial.ramp.turn(late, 60, leeway).ramp == 15
}

test "any number at all leaves a dial within its range" (seed: Seed, dial: Dial, wanted: Int) {
  expect dial.least
    <= dial.read(dial.turn(seed.run(sample.sample_system), wanted, all_night))
    <= dial.most
}
