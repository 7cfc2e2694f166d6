// One load test. Its traffic climbs evenly to a peak, holds there, and falls as it climbed.
import json { Json }
import ./calls { ServiceId, max_share, whole_share }
import ./night { Stepped }
import ./services { Service, share }

pub const max_ramp = 60
pub const max_hold = 240
pub const min_peak = 10
pub const max_peak = 1500

pub type Ramp = Int where night.step <= it <= max_ramp and it % night.step == 0
pub type Hold = Int where 0 <= it <= max_hold and it % night.step == 0

// In requests a second.
pub type Peak = Int where min_peak <= it <= max_peak

pub data Run {
  name: Text,
  target: ServiceId,
  start: Stepped,
  ramp: Ramp,
  peak: Peak,
  hold: Hold,
  // Where the run that it waits for is, in the plan's list.
  waits_for: Size? = none,
} where start + 2 * ramp + hold <= night.length

pub Run is Json

// The least number that every ramp divides.
const ramp_multiple = 138_600

// Traffic is counted in whole units, of which one request a second is this many. They're small
// enough that no share and no minute of a ramp is ever rounded, so a sum that only touches a
// ceiling can't be taken for one that passes it.
pub const units_per_request = whole_share * ramp_multiple

// Calls can multiply traffic until it no longer fits in 64 bits.
pub type Traffic = i128 where 0 <= it <= max_peak * ramp_multiple * max_share

// Traffic in requests a second. It's rounded up, so a total that passes a ceiling reads as more.
pub fn requests(traffic: i128) -> Int {
  claim every ceiling: Size {
    (result > ceiling) == (traffic > ceiling * units_per_request)
  }

  Int((traffic + units_per_request - 1).floor_div(units_per_request))
}

pub fn Run.duration(self) -> Int { 2 * @ramp + @hold }

pub fn Run.end(self) -> Int {
  claim result == @start + @ramp + @hold + @ramp

  @start + @duration()
}

// The minutes at which its traffic changes direction.
pub fn Run.corners(self) -> List<Int> { [@start, @start + @ramp, @end() - @ramp, @end()] }

pub fn Run.latest_start(self) -> Int {
  // Started then, it would end just as the night does.
  claim result + @ramp + @hold + @ramp == night.length

  night.length - @duration()
}

// The same run at another time.
pub fn Run.starting_at(self, start: Stepped) -> Run {
  require start <= @latest_start()

  Run { ..self, start }
}

pub fn Run.reaches(self, service: Service) -> Bool { share(@target, service) > 0 }

// How much more traffic `service` gets from this run with each minute of its ramp.
pub fn Run.slope(self, service: Service) -> Traffic {
  // A whole ramp comes to exactly the service's share of the peak.
  claim result * @ramp * whole_share == @peak * share(@target, service) * units_per_request
  claim result >= 0 and (result > 0) == @reaches(service)

  prove (ramp_multiple / @ramp) * @ramp == ramp_multiple
  i128(share(@target, service)) * (@peak * (ramp_multiple / @ramp))
}

// What `service` gets from this run at the moment when `minute` begins.
pub fn Run.traffic(self, service: Service, minute: Int) -> Traffic {
  claim result == traffic_at(self, service, minute, 1)
  claim (result > 0) == (@reaches(service) and @start < minute < @end())

  climbed = @climbed(minute)
  if climbed == 0 { 0 } else { @slope(service) * climbed }
}

// How many minutes up its ramp it is then.
pub fn Run.climbed(self, minute: Int) -> Int {
  claim result == ticks_climbed(self, minute, 1) and 0 <= result <= @ramp

  if minute <= @start or minute >= @end() { return 0 }
  min(@ramp, min(minute - @start, @end() - minute))
}

// What `service` gets from a run at any instant at all, which is `ticks / per_minute` minutes into
// the night. The answer is multiplied by `per_minute`, to keep it whole.
pub spec fn traffic_at(run: Run, service: Service, ticks: Int, per_minute: Int) -> Int {
  run.slope(service) * ticks_climbed(run, ticks, per_minute)
}

// How far up its ramp a run is.
pub spec fn ticks_climbed(run: Run, ticks: Int, per_minute: Int) -> Int {
  if ticks <= run.start * per_minute { return 0 }
  if ticks <= (run.start + run.ramp) * per_minute { return ticks - run.start * per_minute }
  if ticks <= (run.start + run.ramp + run.hold) * per_minute { return run.ramp * per_minute }
  if ticks <= run.end() * per_minute { return run.end() * per_minute - ticks }
  0
}
