// The staging system: its services, and how traffic passes between them.
import json { Json }

// A ceiling is in requests a second.
pub table Service | label: Str   | ceiling: Int {
  storefront      | "Storefront" | 1400
  search          | "Search"     | 1200
  checkout        | "Checkout"   | 800
  catalog         | "Catalog"    | 1100
  payments        | "Payments"   | 700
  cache           | "Cache"      | 1500
  database        | "Database"   | 750
}

pub Service is Json

// The percentage of what `caller` receives that it passes straight to `callee`.
pub table percent_passed(caller: Service, callee: Service) -> Int {
  :storefront | :catalog  => 70
  :storefront | :cache    => 60
  :search     | :catalog  => 50
  :checkout   | :catalog  => 30
  :checkout   | :payments => 60
  :catalog    | :cache    => 50
  :catalog    | :database => 40
  :payments   | :database => 90
  _           | _         => 0
}

// Shares are in hundredths of a percent, so that a percentage of a percentage is exact.
pub const whole_share = 10_000

pub type Share = Int where 0 <= it <= whole_share

// How much of the traffic that's aimed at `target` arrives at `service`, by all routes together.
pub fn share(target: Service, service: Service) -> Share {
  if service == target { return whole_share }

  direct = 100 * percent_passed(target, service)
  direct + Service.all.sum(via => percent_passed(target, via) * percent_passed(via, service))
}

// A service receives what's aimed at it, and what its callers pass on. `share` only follows routes
// of one or two calls, so this stops being true if the table above ever gets a longer one.
pub proof fn shares_follow_every_route(target: Service, service: Service) {
  spec aimed = if service == target { whole_share } else { 0 }
  spec passed_on =
    Service.all.sum(caller => share(target, caller) * percent_passed(caller, service))
  claim 100 * share(target, service) == 100 * aimed + passed_on
}

expect share(:search, :search) == whole_share
expect share(:search, :payments) == 0
expect share(:database, :catalog) == 0
expect share(:storefront, :cache) == 9500   // 60%, and 70% of 50%.
expect share(:checkout, :database) == 6600  // 30% of 40%, and 60% of 90%.
