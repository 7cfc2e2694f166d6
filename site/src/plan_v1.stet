// A plan as it was saved when the sample system was the only one.
import json { Json }
import ./calls { ServiceId }
import ./load { max_runs }
import ./night { Stepped }
import ./run { Hold, Peak, Ramp, Run }
import ./sample

pub table ServiceV1 | id: ServiceId {
  storefront        | sample.storefront
  search            | sample.search
  checkout          | sample.checkout
  catalog           | sample.catalog
  payments          | sample.payments
  cache             | sample.cache
  database          | sample.database
}

pub data RunV1 { name: Text, target: ServiceV1, start: Stepped, ramp: Ramp, peak: Peak, hold: Hold }
  where start + 2 * ramp + hold <= night.length

pub type RunsV1 = List<RunV1> where it.size <= max_runs

pub data PlanV1 { runs: RunsV1 }

pub ServiceV1 is Json
pub RunV1 is Json
pub PlanV1 is Json

pub fn RunV1.on_sample_system(self) -> Run {
  Run { name: @name, target: @target.id, start: @start, ramp: @ramp, peak: @peak, hold: @hold }
}
