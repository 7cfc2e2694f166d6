// A system's services as the rules see them, with their shares worked out.
import ./calls { ServiceId, Share, Shares, max_services, shares_from }
import ./system { Ceiling, System }

pub data Service { key id: ServiceId, name: Text, ceiling: Ceiling, shares_by_target: Shares }

pub type Services = List<Service>
  where every later in 0..it.size {
    every earlier in 0..later { it[earlier].id != it[later].id }
  }

// How much of the traffic that's aimed at `target` arrives at `service`, by all routes together.
pub fn share(target: ServiceId, service: Service) -> Share { service.shares_by_target[target] }

pub fn services_of(system: System) -> Services {
  // There's one for each that she entered, with her ceiling and the shares that her calls give it.
  claim result.size == system.entries.size
  claim every i, entry in system.entries {
    result[i].id == entry.id and result[i].name == entry.name and result[i].ceiling == entry.ceiling
  }

  claim every service in result {
    every target: ServiceId {
      share(target, service) == shares_from(system.calls, target)[service.id]
    }
  }

  shares = List.filled_by(max_services, target => shares_from(system.calls, target))
  system.entries.map(entry => Service {
    id: entry.id,
    name: entry.name,
    ceiling: entry.ceiling,
    shares_by_target: shares.map(from_target => from_target[entry.id]),
  })
}
