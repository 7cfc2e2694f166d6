// The made-up system and runs that the page opens with.
import ./calls { Call }
import ./plan { Plan }
import ./run { Run }
import ./system { Entry, System }

pub const storefront = 0
pub const search = 1
pub const checkout = 2
pub const catalog = 3
pub const payments = 4
pub const cache = 5
pub const database = 6

pub const sample_system = System.of(
  [
    Entry { id: storefront, name: "Storefront", ceiling: 1400 },
    Entry { id: search, name: "Search", ceiling: 1200 },
    Entry { id: checkout, name: "Checkout", ceiling: 800 },
    Entry { id: catalog, name: "Catalog", ceiling: 1100 },
    Entry { id: payments, name: "Payments", ceiling: 700 },
    Entry { id: cache, name: "Cache", ceiling: 1500 },
    Entry { id: database, name: "Database", ceiling: 750 },
  ],
  [
    Call { caller: storefront, callee: catalog, percent: 70 },
    Call { caller: storefront, callee: cache, percent: 60 },
    Call { caller: search, callee: catalog, percent: 50 },
    Call { caller: checkout, callee: catalog, percent: 30 },
    Call { caller: checkout, callee: payments, percent: 60 },
    Call { caller: catalog, callee: cache, percent: 50 },
    Call { caller: catalog, callee: database, percent: 40 },
    Call { caller: payments, callee: database, percent: 90 },
  ],
) else panic("the sample breaks a rule")

// It has two clashes: a long one behind two unrelated targets, and a brief one in mid-ramp.
pub const sample_plan = Plan {
  system: sample_system,
  runs: [
    Run { name: "Browse soak", target: storefront, start: 15, ramp: 30, peak: 1200, hold: 120 },
    Run { name: "Checkout rush", target: checkout, start: 100, ramp: 15, peak: 780, hold: 40 },
    Run { name: "Catalog crawl", target: catalog, start: 190, ramp: 60, peak: 900, hold: 20 },
    Run { name: "Search spike", target: search, start: 220, ramp: 15, peak: 1100, hold: 0 },
    Run { name: "Refund batch", target: payments, start: 400, ramp: 10, peak: 550, hold: 45 },
  ],
}
