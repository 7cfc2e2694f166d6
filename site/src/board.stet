// All that's on show: a plan, its marks, the run that's chosen, and any change that's under way.
import ./calls { ServiceId }
import ./clashes { Clash, find_clashes }
import ./dials { Dial }
import ./drops { underlines_are_exact }
import ./fit { fitting_starts }
import ./grip { Grip }
import ./night { Stepped }
import ./plan { Plan, differ_only_in_names }
import ./run { Run }
import ./services { Services }
import ./system { System }
import ./waits { are_waits_kept }

// No other file can write these fields, so the claims hold whatever a handler does.
pub type Board {
  // The plan as the last finished change left it.
  pub readonly kept: Plan,
  // The plan on show, which is a draft while a gesture is under way.
  pub readonly plan: Plan,
  pub readonly has_draft: Bool = false,
  pub readonly grip: Grip? = none,
  pub readonly chosen: Size?,
  pub readonly services: Services,
  pub readonly clashes: List<Clash>,
  pub readonly underlined: List<Stepped>,
}
  // The marks are those of the plan on show.
  claim @services == @plan.services()
  claim @clashes == find_clashes(@plan.runs, @services)
  claim if @chosen is some(index) {
    index < @plan.runs.size and @underlined == fitting_starts(@plan.runs, @services, index)
  } else {
    @underlined.is_empty()
  }
  // A draft changes only the chosen run and the starts of those that wait for it. A run stays chosen
  // for as long as it's held.
  claim if @has_draft {
    @chosen is some(index) and @plan.differs_only_by_pushes(@kept, index)
  } else {
    @plan == @kept
  }
  claim if @grip is some(grip) { @chosen == grip.index }
  claim @plan.is_named_apart() and @kept.is_named_apart()
  // This covers any method that's added later, too.
  claim every pub method except [add, remove, set_system] {
    if old @chosen is some(index) {
      @plan.differs_only_by_pushes(old @plan, index)
    } else {
      @plan == old @plan
    }
  }

pub fn Board.new(saved: Plan, choice: Size?) -> Board {
  claim result.plan == saved.named_apart() and result.is_at_rest()
  claim result.chosen
    == if choice is some(index) and index < saved.runs.size { choice } else { none }

  board_at_rest(saved.named_apart(), choice)
}

fn board_at_rest(take plan: Plan, choice: Size?) -> Board {
  proved require plan.is_named_apart()

  services = plan.services()
  clashes = find_clashes(plan.runs, services)
  var board = Board { kept: plan, plan, chosen: none, services, clashes, underlined: [] }
  board.choose(choice)
  board
}

pub fn Board.is_at_rest(self) -> Bool { not @has_draft and @grip is none }

// Ends any gesture, and keeps what it did.
pub fn Board.keep(edit self) {
  claim @kept == old @plan and @is_at_rest() and @chosen == old @chosen

  @kept = @plan
  @has_draft = false
  @grip = none
}

// Ends any gesture, and takes back what it did.
pub fn Board.discard(edit self) {
  claim @plan == old @kept and @is_at_rest() and @chosen == old @chosen

  if @chosen is some(index) { @show_draft(@kept, index) }
  @keep()
}

pub fn Board.choose(edit self, choice: Size?) {
  claim @kept == old @plan and @is_at_rest()
  claim @chosen == if choice is some(index) and index < @plan.runs.size { choice } else { none }

  @keep()
  if choice == @chosen { return }

  if choice is some(index) and index < @plan.runs.size {
    @underlined = fitting_starts(@plan.runs, @services, index)
    @chosen = index
  } else {
    @underlined = []
    @chosen = none
  }
}

pub fn Board.grab(edit self, grip: Grip) {
  claim @kept == old @plan and not @has_draft
  claim if grip.index < @plan.runs.size { identical(@grip, some(grip)) }

  @choose(grip.index)
  if @chosen is not none { @grip = grip }
}

pub fn Board.drag(edit self, pointer: Int, x: F64, y: F64) {
  claim @kept == old @kept and identical(@grip, old @grip)
  claim never panics

  // It turns just the dial that this pointer holds. Any other pointer does nothing.
  claim if @grip is some(grip) and grip.pointer == pointer {
    @plan.is_adjustment_of(old @plan, grip.index, grip.dial, grip.wanted_at(x, y))
  } else {
    identical(self, old self)
  }

  grip = @grip else return
  if grip.pointer == pointer { @preview(grip.dial, grip.wanted_at(x, y)) }
}

// Shows the chosen run with one of its dials turned, but doesn't keep that yet.
pub fn Board.preview(edit self, dial: Dial, wanted: Int) {
  claim @continues(old self)
  claim if @chosen is some(index) {
    @plan.is_adjustment_of(old @plan, index, dial, wanted)
  }

  // Put within half a step of an underline on show, a run lands on it and is in no clash on show.
  claim every start in old @underlined {
    if @chosen is some(index) and dial == :start and 2 * (wanted - start).abs() < night.step {
      @plan.runs[index].start == start
        and every clash in @clashes { not clash.involves(@plan.runs[index]) }
    }
  }

  index = @chosen else return
  var draft = @plan
  draft.adjust(index, dial, wanted)
  proof underlines_are_exact(@plan.runs, @services, index, draft.runs[index].start)
  @show_draft(draft, index)
}

// This starts from the kept name each time, so that clearing the field brings that back.
pub fn Board.preview_name(edit self, typed: Str) {
  claim @continues(old self) and differ_only_in_names(@plan.runs, @kept.runs)

  index = @chosen else return
  var draft = @kept
  draft.rename(index, typed)
  @show_draft(draft, index)
}

// So does this, so that a number which goes on to be spoiled changes nothing.
pub fn Board.preview_typed(edit self, dial: Dial, number: Int?) {
  claim @continues(old self)
  claim if @chosen is some(index) and number is some(wanted) {
    @plan.is_adjustment_of(@kept, index, dial, wanted)
  } else {
    @plan == @kept
  }

  index = @chosen else return
  var draft = @kept
  if number is some(wanted) { draft.adjust(index, dial, wanted) }
  @show_draft(draft, index)
}

// It's still the same gesture, and nothing has been kept.
spec fn Board.continues(self, before: Board) -> Bool {
  @kept == before.kept and @chosen == before.chosen and identical(@grip, before.grip)
}

fn Board.show_draft(edit self, take draft: Plan, index: Size) {
  proved require @chosen == index and draft.differs_only_by_pushes(@kept, index)
  proved require draft.is_named_apart()
  claim @plan == draft and @continues(old self)

  @has_draft = true

  // Most moves of a pointer stay within one step.
  if draft == @plan { return }

  @clashes = find_clashes(draft.runs, @services)
  @underlined = fitting_starts(draft.runs, @services, index)
  @plan = draft
}

pub fn Board.aim_at(edit self, target: ServiceId) {
  require @plan.system.has(target)
  claim if old @chosen is some(index) {
    @kept.runs[index] == Run { ..(old @plan).runs[index], target }
  }

  index = @chosen else return
  var draft = @plan
  draft.runs[index].target = target
  @show_draft(draft, index)
  @keep()
}

pub fn Board.add(edit self, run: Run) {
  require not @plan.is_full() and are_waits_kept(@plan.runs + [run])

  spec added = old @plan.runs.size
  claim @kept.runs.size == added + 1 and @chosen == added and @is_at_rest()
  claim every other in 0..added { @kept.runs[other] == (old @plan).runs[other] }
  claim Run { ..@kept.runs[added], name: run.name, start: run.start } == run
  claim @underlined.is_empty() or @underlined.has(@plan.runs[added].start)

  var longer = @plan
  longer.add(run)
  self = board_at_rest(longer, @plan.runs.size)
}

pub fn Board.remove(edit self) {
  claim if old @chosen is some(index) {
    @kept.lacks_only(old @plan, index) and @chosen is none
  } else {
    identical(self, old self)
  }

  index = @chosen else return
  var shorter = @plan
  shorter.remove(index)
  self = board_at_rest(shorter, none)
}

pub fn Board.set_system(edit self, system: System) {
  // No run is moved, reshaped, re-aimed or removed, and a refusal changes nothing at all.
  claim @plan.runs == (old @plan).runs and @chosen == old @chosen
  claim succeeds == every run in @plan.runs { system.has(run.target) }
  claim if succeeds {
    @kept.system == system.named_apart() and not @has_draft
  } else {
    identical(self, old self)
  }

  var edited = @plan
  edited.set_system(system.named_apart())

  // A press on a run begins a drag, and only then finishes what was being typed.
  self = Board { ..board_at_rest(edited, @chosen), grip: @grip }
}
