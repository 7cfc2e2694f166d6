// Two things that would cost an engineer her night, and the proofs that they can't happen.
import ./clashes { find_clashes }
import ./drops { dropped }
import ./fit { fits_on, fitting_starts }
import ./instants { is_over_at, no_instant_is_missed }
import ./load { Runs, limit, total }
import ./night { Minute, Stepped }
import ./run { traffic_at }
import ./services { Service }

// She's never told that a night is clear when a service would be overloaded at some instant.
pub proof fn a_clear_night_is_safe(
  runs: Runs,
  service: Service,
  minute: Minute,
  part: Int,
  parts: Int,
) {
  require minute < night.length and 0 <= part <= parts and parts > 0
  claim if find_clashes(runs).is_empty() { not is_over_at(runs, service, minute, part, parts) }

  no_instant_is_missed(runs, service, minute, part, parts)
}

// Following an underline never spoils someone else's run. Wherever a service is over its ceiling
// after the drop, it was at least as far over before.
pub proof fn a_drop_makes_nothing_worse(
  runs: Runs,
  index: Size,
  start: Stepped,
  service: Service,
  minute: Minute,
) {
  require index < runs.size and fitting_starts(runs, index).has(start)

  spec after = total(dropped(runs, index, start), service, minute)
  claim after <= limit(service) or after <= total(runs, service, minute)

  spec moved = runs[index].starting_at(start)
  prove fits_on(runs, index, moved, service)
  sum_with(runs, index, moved, run => traffic_at(run, service, minute, 1))
}
