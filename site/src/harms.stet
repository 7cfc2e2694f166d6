// Things that would cost an engineer her night, and the proofs that they can't happen.
import ./calls { Call, Calls, has_route_to, whole_share }
import ./clashes { Clash, find_clashes }
import ./drops { dropped }
import ./fit { fitting_starts }
import ./instants { is_over_at, no_instant_is_missed }
import ./load { Runs, is_over, limit, total }
import ./night { Minute, Stepped }
import ./plan { Plan }
import ./room { has_room_every_minute }
import ./run { Run, traffic_at }
import ./services { Service, Services, share }
import ./system { System }
import ./waits { are_waits_kept, is_in_order, may_wait_for }

// She's never told that a night is clear when a service would be overloaded at some instant.
pub proof fn a_clear_night_is_safe(
  runs: Runs,
  services: Services,
  service: Service,
  minute: Minute,
  part: Int,
  parts: Int,
) {
  require services.has(service)
  require minute < night.length and 0 <= part <= parts and parts > 0
  claim if find_clashes(runs, services).is_empty() {
    not is_over_at(runs, service, minute, part, parts)
  }

  no_instant_is_missed(runs, service, minute, part, parts)
}

// Following an underline never spoils someone else's run. Wherever a service is over its ceiling
// after the drop, it was at least as far over before.
pub proof fn a_drop_makes_nothing_worse(
  runs: Runs,
  services: Services,
  index: Size,
  start: Stepped,
  service: Service,
  minute: Minute,
) {
  require services.has(service)
  require index < runs.size and fitting_starts(runs, services, index).has(start)

  spec after = total(dropped(runs, index, start), service, minute)
  claim after <= limit(service) or after <= total(runs, service, minute)

  spec moved = runs[index].starting_at(start)
  prove has_room_every_minute(runs, index, moved, service)
  sum_with(runs, index, moved, run => traffic_at(run, service, minute, 1))
}

// A test never starts during its warm-up, no run goes past morning, and there's no chain.
pub proof fn every_plan_is_in_order(plan: Plan) {
  claim every run in plan.runs { run.start + 2 * run.ramp + run.hold <= night.length }
  claim every index, first in plan.runs {
    every run in plan.runs {
      if run.waits_for == index {
        first.start + 2 * first.ramp + first.hold <= run.start and first.waits_for is none
      }
    }
  }
}

// Waits cost her no underline that she could use. They rule a start out just when the run couldn't
// be put there with every other left where it is.
pub proof fn waits_hide_no_fit(plan: Plan, index: Size, start: Stepped) {
  require index < plan.runs.size and start <= plan.runs[index].latest_start()
  claim is_in_order(plan.runs, index, start) == are_waits_kept(dropped(plan.runs, index, start))
}

// The list offers just the runs that she could pick without making one both wait and be waited for.
pub proof fn only_chains_are_left_out(plan: Plan, index: Size, first: Size) {
  require index < plan.runs.size and first < plan.runs.size

  spec waits = plan.runs.map(run => run.waits_for).with_item_at(index, some(first))
  claim may_wait_for(plan.runs, index, first)
    == every i, wait in waits { wait is none or not waits.has(some(i)) }
}

// The units never shift a ceiling. In the figures that she reads, a run that's alone is in a clash
// just when some service's share of its peak is more than that service's ceiling.
pub proof fn a_ceiling_means_what_it_says(run: Run, services: Services, service: Service) {
  require services.has(service)
  claim find_clashes([run], services).any(clash => clash.service == service)
    == (run.peak * share(run.target, service) > service.ceiling * whole_share)

  spec top = run.slope(service) * run.ramp
  prove (top > limit(service))
    == (run.peak * share(run.target, service) > service.ceiling * whole_share)
  prove every minute in 0..=night.length { total([run], service, minute) <= top }
  prove is_over([run], service, run.start + run.ramp) == (top > limit(service))
}

// She's never shown a clash that has no run to move.
pub proof fn every_clash_names_a_run(runs: Runs, services: Services) {
  claim every clash in find_clashes(runs, services) {
    any run in runs { clash.involves(run) }
  }

  prove every clash in find_clashes(runs, services) {
    any run in runs { clash.involves(run) }
  } by {
    some_run_sends(runs, clash)
  }
}

proof fn some_run_sends(runs: Runs, clash: Clash) {
  require is_over(runs, clash.service, clash.from)
  claim any run in runs { clash.involves(run) }
}

// Traffic never goes round a loop. However a system's calls are followed, one after another, there
// are at most four of them. A loop could be followed for ever.
pub proof fn every_route_ends(system: System, route: [Call]) {
  require every call in route { system.calls.has(call) }
  require every i in 1..route.size { route[i - 1].callee == route[i].caller }
  claim route.size <= 4

  if route.size > 4 { route_is_found(system.calls, route, 4) }
}

proof fn route_is_found(calls: Calls, route: [Call], length: Size) {
  require length < route.size
  require every call in route { calls.has(call) }
  require every i in 1..route.size { route[i - 1].callee == route[i].caller }
  claim has_route_to(calls, route[length].caller, length)

  if length > 0 { route_is_found(calls, route, length - 1) }
}
