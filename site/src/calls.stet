// The calls between services, the routes that they make, and the traffic that those carry.
import json { Json }

pub const max_services = 12
pub const max_calls = 24
pub const max_percent = 500
pub const max_route_length = 4

// A service keeps its id for as long as it exists, so no edit has to touch the runs aimed at it.
pub type ServiceId = Int where 0 <= it < max_services

pub type Percent = Int where 1 <= it <= max_percent

// `caller` passes this percentage of all that it receives straight to `callee`.
pub data Call { caller: ServiceId, callee: ServiceId, percent: Percent }

pub Call is Json

pub fn Call.joins(self, caller: ServiceId, callee: ServiceId) -> Bool {
  @caller == caller and @callee == callee
}

pub type Calls = List<Call> where it.size <= max_calls

// Whether a route of this many calls ends at `service`. A loop makes routes of every length.
pub fn has_route_to(calls: [Call], service: ServiceId, length: Size) -> Bool {
  length == 0
    or calls.any(call => call.callee == service and has_route_to(calls, call.caller, length - 1))
}

pub fn are_routes_short(calls: [Call]) -> Bool {
  calls.all(call => not has_route_to(calls, call.caller, max_route_length))
}

// The services along each route that begins at `service`. The calls mustn't make a loop.
pub fn routes_from(calls: [Call], service: ServiceId) -> List<List<ServiceId>> {
  var routes: List<List<ServiceId>> = [[service]]
  for call in calls {
    if call.caller != service { continue }
    for rest in routes_from(calls, call.callee) { routes.push([service] + rest) }
  }

  routes
}

// Shares are in parts of this, so that a percentage of a percentage is exact along any route.
pub const whole_share = 100_000_000

// No system comes near this. It's here to prove that traffic can't overflow.
pub const max_share = 12_100 * 12_100 * 12_100 * 12_100

pub type Share = Int where 0 <= it <= max_share

// A share for each service's id.
pub type Shares = List<Share> where it.size == max_services

// How much of the traffic that's aimed at `target` arrives at each service, by all routes together.
pub fn shares_from(calls: Calls, target: ServiceId) -> Shares {
  // A service receives what's aimed at it, and what its callers pass on, with nothing rounded.
  claim every service: ServiceId {
    if are_routes_short(calls) {
      100 * result[service] == received(calls, result, target, whole_share, service)
    }
  }

  shares_within(calls, target, max_route_length)
}

// The same by routes of up to `length` calls, in parts of 100 to that power.
fn shares_within(calls: Calls, target: ServiceId, length: Size) -> Shares {
  if length == 0 {
    return List.filled_by(max_services, service => if service == target { 1 } else { 0 })
  }

  shorter = shares_within(calls, target, length - 1)
  aimed = 100.pow(length - 1)
  List.filled_by(max_services, service => received(calls, shorter, target, aimed, service))
}

// A hundred times what `service` gets, if `aimed` goes to `target` and its callers get `shares`.
fn received(
  calls: Calls,
  shares: Shares,
  target: ServiceId,
  aimed: Int,
  service: ServiceId,
) -> Int {
  passed_on =
    calls.sum(call => if call.callee == service { shares[call.caller] * call.percent } else { 0 })
  if service == target { 100 * aimed + passed_on } else { passed_on }
}
