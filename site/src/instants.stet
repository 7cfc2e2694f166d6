// The proof that looking at whole minutes misses nothing, however brief, and invents nothing.
// An instant is `part / parts` of the way through a minute, for any whole numbers.
import ./load { Runs, is_over, limit, total, total_at }
import ./night { Minute }
import ./run { Run, ticks_climbed, traffic_at }
import ./services { Service }

pub spec fn is_over_at(runs: [Run], service: Service, minute: Int, part: Int, parts: Int) -> Bool {
  total_at(runs, service, minute * parts + part, parts) > limit(service) * parts
}

// If a service passes its ceiling at any instant of a minute, that minute counts as over.
pub proof fn no_instant_is_missed(
  runs: Runs,
  service: Service,
  minute: Minute,
  part: Int,
  parts: Int,
) {
  require 0 <= part <= parts and parts > 0
  claim if is_over_at(runs, service, minute, part, parts) { is_over(runs, service, minute) }

  total_is_straight(runs, service, minute, part, parts)
  if not is_over(runs, service, minute) {
    mul_monotonic(total(runs, service, minute), limit(service), parts - part)
    mul_monotonic(total(runs, service, minute + 1), limit(service), part)
  }
}

// If a minute counts as over, the service passes its ceiling at an instant strictly inside it.
pub proof fn no_minute_is_invented(runs: Runs, service: Service, minute: Minute) {
  require is_over(runs, service, minute)

  spec parts = limit(service) + 2
  claim is_over_at(runs, service, minute, 1, parts)
    or is_over_at(runs, service, minute, parts - 1, parts)

  total_is_straight(runs, service, minute, 1, parts)
  total_is_straight(runs, service, minute, parts - 1, parts)
  spec first = total(runs, service, minute)
  spec last = total(runs, service, minute + 1)
  is_over_near_an_end(first, last, limit(service), parts)
  is_over_near_an_end(last, first, limit(service), parts)
}

// A line that's over a limit at one end is still over it close enough to that end.
proof fn is_over_near_an_end(near: Int, far: Int, most: Int, parts: Int) {
  require far >= 0 and most >= 0 and parts == most + 2
  claim if near > most { (parts - 1) * near + far > most * parts }
}

proof fn total_is_straight(runs: [Run], service: Service, minute: Int, part: Int, parts: Int) {
  require 0 <= part <= parts and parts > 0
  claim total_at(runs, service, minute * parts + part, parts)
    == (parts - part) * total_at(runs, service, minute, 1)
      + part * total_at(runs, service, minute + 1, 1)

  if runs.last() is some(run) {
    total_is_straight(runs[..runs.size - 1], service, minute, part, parts)
    traffic_is_straight(run, service, minute, part, parts)
  }
}

proof fn traffic_is_straight(run: Run, service: Service, minute: Int, part: Int, parts: Int) {
  require 0 <= part <= parts and parts > 0
  claim traffic_at(run, service, minute * parts + part, parts)
    == (parts - part) * traffic_at(run, service, minute, 1)
      + part * traffic_at(run, service, minute + 1, 1)

  climb_is_straight(run, minute, part, parts)
}

proof fn climb_is_straight(run: Run, minute: Int, part: Int, parts: Int) {
  require 0 <= part <= parts and parts > 0
  claim ticks_climbed(run, minute * parts + part, parts)
    == (parts - part) * ticks_climbed(run, minute, 1) + part * ticks_climbed(run, minute + 1, 1)

  stays_on_one_side(run.start, minute, part, parts)
  stays_on_one_side(run.start + run.ramp, minute, part, parts)
  stays_on_one_side(run.start + run.ramp + run.hold, minute, part, parts)
  stays_on_one_side(run.end(), minute, part, parts)
}

// No minute has a run's corner inside it.
proof fn stays_on_one_side(corner: Int, minute: Int, part: Int, parts: Int) {
  require 0 <= part <= parts
  claim if minute < corner {
    minute * parts + parts <= corner * parts
  } else {
    corner * parts <= minute * parts
  }
}
