// The calls between services, the routes that they make, and the traffic that those carry.
import json { Json }

pub const max_services = 12
pub const max_calls = 24
pub const max_percent = 500
pub const max_route_length = 4

// A service keeps its id for as long as it exists, so no edit has to touch the runs aimed at it.
pub type ServiceId = Int where 0 <= it < max_services

pub type Percent = Int where 1 <= it <= max_percent

// `caller` passes this percentage of all that it receives straight to `callee`.
pub data Call { caller: ServiceId, callee: ServiceId, percent: Percent }

pub Call is Json

pub fn Call.joins(self, caller: ServiceId, callee: ServiceId) -> Bool {
  @caller == caller and @callee == callee
}

pub type Calls = List<Call> where it.size <= max_calls

// Whether a route of this many calls ends at `service`. A loop makes routes of every length.
pub spec fn has_route_to(calls: [Call], service: ServiceId, length: Int) -> Bool {
  length <= 0 or any call in calls {
    call.callee == service and has_route_to(calls, call.caller, length - 1)
  }
}

// The same for each service's id.
pub fn route_ends(calls: [Call], length: Size) -> List<Bool> {
  claim result.size == max_services
  claim every service: ServiceId { result[service] == has_route_to(calls, service, length) }

  var ends = List.filled(max_services, true)
  for so_far in 0..length {
    invariant every service: ServiceId { ends[service] == has_route_to(calls, service, so_far) }

    ends = List.filled_by(max_services, service => {
      calls.any(call => call.callee == service and ends[call.caller])
    })
  }

  ends
}

pub fn are_routes_short(calls: [Call]) -> Bool {
  claim result
    == every service: ServiceId { not has_route_to(calls, service, max_route_length + 1) }

  not route_ends(calls, max_route_length + 1).has(true)
}

// Removing calls, or changing their shares, makes no new route.
pub proof fn routes_stay_short(before: [Call], after: [Call]) {
  require are_routes_short(before) and is_joined_within(after, before)
  claim are_routes_short(after)

  routes_carry_over(after, before, max_route_length + 1)
}

spec fn is_joined_within(some_calls: [Call], all_calls: [Call]) -> Bool {
  every call in some_calls {
    any other in all_calls { other.joins(call.caller, call.callee) }
  }
}

proof fn routes_carry_over(some_calls: [Call], all_calls: [Call], length: Size) {
  require is_joined_within(some_calls, all_calls)
  claim every service: ServiceId {
    if has_route_to(some_calls, service, length) { has_route_to(all_calls, service, length) }
  }

  if length > 0 { routes_carry_over(some_calls, all_calls, length - 1) }
}

// The services along each route that begins at `service`. The calls mustn't make a loop.
pub fn routes_from(calls: [Call], service: ServiceId) -> List<List<ServiceId>> {
  var routes: List<List<ServiceId>> = [[service]]
  for call in calls {
    if call.caller != service { continue }
    for rest in routes_from(calls, call.callee) { routes.push([service] + rest) }
  }

  routes
}

// Shares are in parts of this, so that a percentage of a percentage is exact along any route.
pub const whole_share = 100_000_000

// 24 calls make a few hundred routes between two services at most, and a route multiplies traffic
// by up to 625. So no system comes near this, which is here to prove that traffic can't overflow.
pub const max_share = 1_000_000 * whole_share

pub type Share = Int where 0 <= it <= max_share

// A share for each service's id.
pub type Shares = List<Share> where it.size == max_services

// How much of the traffic that's aimed at `target` arrives at each service, by all routes together.
pub fn shares_from(calls: Calls, target: ServiceId) -> Shares {
  // A service receives what's aimed at it, and what its callers pass on, with nothing rounded.
  claim every service: ServiceId {
    if are_routes_short(calls) {
      100 * result[service] == received(calls, result, target, whole_share, service)
    }
  }

  // Each round follows the routes one call further, in units that are a hundred times finer.
  var shares: Shares =
    List.filled_by(max_services, service => if service == target { 1 } else { 0 })
  var aimed: Share = 1
  for length in 0..max_route_length {
    invariant aimed == 100.pow(length)

    // Services settle from the top down, and no route is long enough to leave one unsettled.
    invariant are_settled(calls, shares, target, aimed, length)

    further = one_call_further(calls, shares, target, aimed)
    proof settling_spreads(calls, shares, further, target, aimed, length)
    shares = further
    aimed *= 100
  }

  shares
}

// A hundred times what `service` gets, if `aimed` goes to `target` and its callers get `shares`.
spec fn received(
  calls: [Call],
  shares: Shares,
  target: ServiceId,
  aimed: Int,
  service: ServiceId,
) -> Int {
  direct = if service == target { 100 * aimed } else { 0 }
  direct + calls.sum(call => passed_on(call, shares, service))
}

spec fn passed_on(call: Call, shares: Shares, service: ServiceId) -> Int {
  if call.callee == service { shares[call.caller] * call.percent } else { 0 }
}

// The shares are right for each service that has no route to it of more than `length` calls.
spec fn are_settled(
  calls: Calls,
  shares: Shares,
  target: ServiceId,
  aimed: Int,
  length: Int,
) -> Bool {
  every service: ServiceId {
    has_route_to(calls, service, length + 1)
      or 100 * shares[service] == received(calls, shares, target, aimed, service)
  }
}

fn one_call_further(calls: Calls, shares: Shares, target: ServiceId, aimed: Share) -> Shares {
  claim every service: ServiceId {
    result[service] == received(calls, shares, target, aimed, service)
  }

  var further: Shares = List.filled(max_services, 0)
  further[target] = 100 * aimed
  for call in calls { further[call.callee] += shares[call.caller] * call.percent }

  further
}

// Once a service's callers are settled, one more round settles it too.
proof fn settling_spreads(
  calls: Calls,
  shares: Shares,
  further: Shares,
  target: ServiceId,
  aimed: Int,
  length: Size,
) {
  require are_settled(calls, shares, target, aimed, length)
  require every service: ServiceId {
    further[service] == received(calls, shares, target, aimed, service)
  }

  claim are_settled(calls, further, target, 100 * aimed, length + 1)

  prove every service: ServiceId {
    if not has_route_to(calls, service, length + 2) {
      100 * further[service] == received(calls, further, target, 100 * aimed, service)
    }
  } by {
    prove every call in calls {
      if call.callee == service { further[call.caller] == 100 * shares[call.caller] }
    }
  }
}
