// A night's plan, and each way of changing it.
import json { Json }
import unicode
import ./clashes { find_clashes }
import ./dials { Dial }
import ./drops { dropped, underlines_stay_put }
import ./fit { Headroom, fitting_starts }
import ./load { Runs, max_runs }
import ./naming { are_named_apart, free_name, is_blank, is_taken, mended_names, or_unnamed }
import ./night { Stepped }
import ./plan_v1 { PlanV1 }
import ./room { fits, is_nearest_fit }
import ./run { Run }
import ./sample { sample_system }
import ./services { Services, services_of }
import ./system { Refusal, System }
import ./waits {
  TooLate, after_removal, are_pushed_just_enough, are_waits_kept, differ_only_by_pushes,
  is_in_order, is_wait_kept, leeway_of, may_wait_for, with_pushes,
}

pub data Plan { system: System, runs: Runs }
  where (every run in runs { system.has(run.target) }) and are_waits_kept(runs)

pub Plan is Json {
  is_saved = true
  version = 2
  fn upgrade(take old: PlanV1) -> Plan {
    Plan { system: sample_system, runs: old.runs.map(run => run.on_sample_system()) }
  }
}

pub fn Plan.services(self) -> Services { services_of(@system) }

pub fn Plan.names(self) -> List<Text> { @runs.map(run => run.name) }

pub fn Plan.awaited_by(self, run: Run) -> Run? { run.waits_for.map(first => @runs[first]) }

pub spec fn Plan.differs_only_at(self, before: Plan, index: Size) -> Bool {
  @system == before.system
    and @runs.size == before.runs.size
    and every other in 0..@runs.size { other == index or @runs[other] == before.runs[other] }
}

pub spec fn Plan.differs_only_by_pushes(self, before: Plan, index: Size) -> Bool {
  @system == before.system and differ_only_by_pushes(@runs, before.runs, index)
}

// The same, and none of the runs that wait has been pulled earlier.
pub spec fn Plan.follows_from(self, before: Plan, index: Size) -> Bool {
  @differs_only_by_pushes(before, index)
    and every other, run in @runs { other == index or run.start >= before.runs[other].start }
}

// Dragging, the sliders and the keys all change a run through this.
pub fn Plan.adjust(edit self, index: Size, dial: Dial, wanted: Int) {
  require index < @runs.size
  claim @is_adjustment_of(old self, index, dial, wanted)
  claim @names() == old @names()
  claim never panics
  claim every start: Stepped {
    if dial == :start
        and 2 * (wanted - start).abs() < night.step
        and start <= (old @runs)[index].latest_start()
        and is_in_order(old @runs, index, start) {
      @runs == dropped(old @runs, index, start)
    }
  }

  @runs = with_pushes(@runs, index, dial.turn(@runs[index], wanted, leeway_of(@runs, index)))
}

// One dial of one run has turned, and the runs that wait for it are pushed just far enough.
pub spec fn Plan.is_adjustment_of(
  self,
  before: Plan,
  index: Size,
  dial: Dial,
  wanted: Int,
) -> Bool {
  index < before.runs.size
    and @differs_only_by_pushes(before, index)
    and @runs[index] == dial.turn(before.runs[index], wanted, leeway_of(before.runs, index))
    and are_pushed_just_enough(@runs, before.runs, index)
}

// Makes a run wait for the one at `first`, or for nothing.
pub fn Plan.set_wait(edit self, index: Size, first: Size?) {
  require index < @runs.size
  require if first is some(other) { may_wait_for(@runs, index, other) }
  claim fails == (old self).is_too_late(index, first)
  claim if fails { identical(self, old self) } else { @has_new_wait(old self, index, first) }
  claim @names() == old @names()
  claim never panics

  var run = Run { ..@runs[index], waits_for: first }
  if @awaited_by(run) is some(awaited) {
    if awaited.end() > run.latest_start() { fail TooLate { run, first: awaited } }
    run.start = max(run.start, awaited.end())
  }

  @runs[index] = run
}

pub spec fn Plan.is_too_late(self, index: Size, first: Size?) -> Bool {
  first is some(other) and @runs[other].end() + @runs[index].duration() > night.length
}

// The run has moved to the other's end if it started earlier, and nothing else has changed.
pub spec fn Plan.has_new_wait(self, before: Plan, index: Size, first: Size?) -> Bool {
  (run, was) = (@runs[index], before.runs[index])
  @differs_only_at(before, index)
    and run == Run { ..was, start: run.start, waits_for: first }
    and run.start
      == if first is some(other) { max(was.start, @runs[other].end()) } else { was.start }
}

// The fitting start that's closest to the run's own, or the earlier of two that are as close.
pub fn Plan.nearest_fit(self, index: Size) -> Stepped? {
  require index < @runs.size
  claim (result is none) == fitting_starts(@runs, @services(), index).is_empty()
  claim if result is some(start) { fitting_starts(@runs, @services(), index).has(start) }
  claim if result is some(start) { is_nearest_fit(@runs, @services(), index, start) }

  Headroom(@runs, @services()).nearest_fit(index)
}

// The last in the list of the runs that cause the night's first clash.
pub fn Plan.first_to_move(self) -> Size? {
  clashes = find_clashes(@runs, @services())
  clash = try clashes.first()
  @runs.find_last_where(run => clash.involves(run))
}

pub fn Plan.is_full(self) -> Bool { @runs.size == max_runs }

// The run that "Add a run" asks for, before it's given a free name and a start that fits.
pub fn Plan.new_run(self) -> Run {
  Run { name: "New run", target: @system.usual_target(), start: 0, ramp: 15, peak: 700, hold: 30 }
}

// Adds a run at the nearest start that fits, if there is one.
pub fn Plan.add(edit self, run: Run) {
  require not @is_full() and is_wait_kept(run, @runs)

  // It goes last, with its own target, shape and wait, and the others stay as they were.
  spec added = old @runs.size
  claim @runs.size == added + 1 and @system == old @system
  claim every other in 0..added { @runs[other] == (old @runs)[other] }
  claim Run { ..@runs[added], name: run.name, start: run.start } == run
  claim not is_taken(@runs[added].name, @names(), added)
  claim if are_named_apart(old @names()) { are_named_apart(@names()) }

  // If the new plan has any underline for it, it's on the one that's nearest to where it asked for.
  claim if fitting_starts(@runs, @services(), added).is_empty() { @runs[added].start == run.start }
  claim every start: Stepped {
    if fits(@runs, @services(), added, start) {
      fits(@runs, @services(), added, @runs[added].start)
        and (@runs[added].start - run.start).abs() <= (start - run.start).abs()
    }
  }

  index = @runs.size
  @runs.push(Run { ..run, name: free_name(or_unnamed(run.name, "run"), @names(), index) })
  if @nearest_fit(index) is some(start) {
    proof underlines_stay_put(@runs, @services(), index, start)
    @adjust(index, :start, start)
  }
}

pub fn Plan.remove(edit self, index: Size) {
  require index < @runs.size
  claim @lacks_only(old self, index)
  claim if are_named_apart(old @names()) { are_named_apart(@names()) }
  claim never panics

  @runs = (@runs[..index] + @runs[index + 1..]).map(run => after_removal(run, index))
}

// The other runs stay where they are. Those that waited for it are free, and the rest wait for the
// same run as before.
pub spec fn Plan.lacks_only(self, before: Plan, index: Size) -> Bool {
  require index < before.runs.size

  rest = before.runs[..index] + before.runs[index + 1..]
  @system == before.system and @runs.size == rest.size and every i, run in @runs {
    run == Run { ..rest[i], waits_for: run.waits_for }
      and @awaited_by(run)
        == if rest[i].waits_for == index { none } else { before.awaited_by(rest[i]) }
  }
}

// A clash names its runs, so a name that's taken gets a number, and a blank one is ignored.
pub fn Plan.rename(edit self, index: Size, typed: Str) {
  require index < @runs.size
  claim @differs_only_at(old self, index)
  claim @runs[index] == Run { ..(old @runs)[index], name: @runs[index].name }
  claim @names() == (old @names()).with_item_at(index, @runs[index].name)
  claim if are_named_apart(old @names()) { are_named_apart(@names()) }

  spec trimmed = unicode.trim(typed)
  claim if is_blank(trimmed) { self == old self }
  claim if not is_blank(trimmed) { @runs[index].name == free_name(trimmed, old @names(), index) }

  wanted = unicode.trim(typed)
  if not is_blank(wanted) { @runs[index].name = free_name(wanted, @names(), index) }
}

// Every edit of a service or a call reaches the plan through this.
pub fn Plan.set_system(edit self, take system: System) {
  claim @runs == old @runs
  claim succeeds == every run in @runs { system.has(run.target) }
  claim @system == if succeeds { system } else { old @system }

  if @runs.first_where(run => not system.has(run.target)) is some(stranded) {
    names = @runs.filter(run => run.target == stranded.target).map(run => run.name)
    fail Refusal.aimed_at(@system.name_of(stranded.target), names)
  }

  @system = system
}

pub spec fn Plan.is_named_apart(self) -> Bool {
  are_named_apart(@names()) and are_named_apart(@system.names())
}

pub fn Plan.named_apart(self) -> Plan {
  claim result.is_named_apart()
  claim result.system == @system.named_apart() and differ_only_in_names(result.runs, @runs)
  claim if are_named_apart(@names()) and @names().all(name => not is_blank(name)) {
    result.runs == @runs
  }

  names = mended_names(@names(), "run")
  runs = List.filled_by(@runs.size, i => Run { ..@runs[i], name: names[i] })
  Plan { system: @system.named_apart(), runs }
}

pub spec fn differ_only_in_names(runs: Runs, before: Runs) -> Bool {
  runs.size == before.size
    and every i in 0..runs.size { runs[i] == Run { ..before[i], name: runs[i].name } }
}
