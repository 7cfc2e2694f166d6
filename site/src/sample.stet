// The made-up runs that the page opens with.
import ./plan { Plan }
import ./run { Run }

// It has two clashes: a long one behind two unrelated targets, and a brief one in mid-ramp.
pub const sample_plan = Plan {
  runs: [
    Run { name: "Browse soak", target: :storefront, start: 15, ramp: 30, peak: 1200, hold: 120 },
    Run { name: "Checkout rush", target: :checkout, start: 100, ramp: 15, peak: 780, hold: 40 },
    Run { name: "Catalog crawl", target: :catalog, start: 190, ramp: 60, peak: 900, hold: 20 },
    Run { name: "Search spike", target: :search, start: 220, ramp: 15, peak: 1100, hold: 0 },
    Run { name: "Refund batch", target: :payments, start: 400, ramp: 10, peak: 550, hold: 45 },
  ],
}

pub const new_run = Run {
  name: "New run",
  target: :search,
  start: 0,
  ramp: 15,
  peak: 700,
  hold: 30,
}
