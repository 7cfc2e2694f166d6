// The proof that looking at whole minutes misses nothing, however brief, and invents nothing.
// An instant is `part / parts` of the way through a minute, for any whole numbers.
import ./load { Runs, is_over, limit, total, total_at }
import ./night { Minute }
import ./run { Run, ticks_climbed, traffic_at }
import ./services { Service }

pub spec fn is_over_at(runs: [Run], service: Service, minute: Int, part: Int, parts: Int) -> Bool {
  total_at(runs, service, minute * parts + part, parts) > limit(service) * parts
}

// If a service passes its ceiling at any instant of a minute, that minute counts as over.
pub proof fn no_instant_is_missed(
  runs: Runs,
  service: Service,
  minute: Minute,
  part: Int,
  parts: Int,
) {
  require 0 <= part <= parts and parts > 0
  claim if is_over_at(runs, service, minute, part, parts) { is_over(runs, service, minute) }

  total_is_straight(runs, service, minute, part, parts)
}

// If a minute counts as over, the service passes its ceiling at an instant strictly inside it.
pub proof fn no_minute_is_invented(runs: Runs, service: Service, minute: Minute) {
  require is_over(runs, service, minute)

  // A total that's over by even one unit at an end of the minute is still over this close to it.
  spec parts = limit(service) + 2
  claim is_over_at(runs, service, minute, 1, parts)
    or is_over_at(runs, service, minute, parts - 1, parts)

  total_is_straight(runs, service, minute, 1, parts)
  total_is_straight(runs, service, minute, parts - 1, parts)
}

// Runs only turn on whole minutes, so within a minute the total is a blend of its two ends.
proof fn total_is_straight(runs: [Run], service: Service, minute: Int, part: Int, parts: Int) {
  require 0 <= part <= parts and parts > 0
  claim total_at(runs, service, minute * parts + part, parts)
    == (parts - part) * total_at(runs, service, minute, 1)
      + part * total_at(runs, service, minute + 1, 1)

  if runs.last() is some(run) {
    total_is_straight(runs[..runs.size - 1], service, minute, part, parts)
    traffic_is_straight(run, service, minute, part, parts)
  }
}

proof fn traffic_is_straight(run: Run, service: Service, minute: Int, part: Int, parts: Int) {
  require 0 <= part <= parts and parts > 0
  claim traffic_at(run, service, minute * parts + part, parts)
    == (parts - part) * traffic_at(run, service, minute, 1)
      + part * traffic_at(run, service, minute + 1, 1)

  climb_is_straight(run, minute, part, parts)
}

proof fn climb_is_straight(run: Run, minute: Int, part: Int, parts: Int) {
  require 0 <= part <= parts and parts > 0
  claim ticks_climbed(run, minute * parts + part, parts)
    == (parts - part) * ticks_climbed(run, minute, 1) + part * ticks_climbed(run, minute + 1, 1)
}
