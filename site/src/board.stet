// All that's on show: a plan, its marks, the run that's chosen, and any change that's under way.
//
// A change is one step to undo. While it's under way, the plan on show is a draft, which is then
// either kept or discarded. A move is a change that turns a run's start.
import ./calls { ServiceId }
import ./clashes { Clash, find_clashes }
import ./dials { Dial }
import ./drops { dropped, underlines_are_exact }
import ./fit { fitting_starts, nearest_start }
import ./grip { Grip }
import ./night { Stepped }
import ./plan { Plan, differ_only_in_names }
import ./room { fits, is_preferred }
import ./run { Run }
import ./services { Services }
import ./system { System }
import ./waits { is_wait_kept, may_wait_for }

// The two kinds of change that can be under way.
type Change =
  // She's typing in one of the run's fields, or in its closed list of waits. Each key's draft is
  // made from the kept plan.
  | typing
  // A drag or a slide is turning a dial. Each draft is made from the plan from before it began.
  | turning(dial: Dial, from: Plan)

// No other file can write these fields, so the claims hold whatever a handler does.
pub type Board {
  // The plan as the last finished change left it.
  pub readonly kept: Plan,
  // The plan on show, which is a draft while a change is under way.
  pub readonly plan: Plan,
  change: Change? = none,
  // The pointer that holds the chosen run. That's no change until it moves, and she may type
  // meanwhile.
  pub readonly grip: Grip? = none,
  pub readonly chosen: Size?,
  pub readonly services: Services,
  pub readonly clashes: List<Clash>,
  pub readonly underlined: List<Stepped>,
}
  // The marks are those of the plan on show. But a move's own pushes make no room for underlines,
  // or a drop at one could leave another run pushed.
  claim @services == @plan.services()
  claim @clashes == find_clashes(@plan.runs, @services)
  claim if @chosen is some(index) {
    unmoved = starting_point(:start, @change, @plan)
    index < unmoved.runs.size and @underlined == fitting_starts(unmoved.runs, @services, index)
  } else {
    @underlined.is_empty()
  }
  // A draft changes only the chosen run and the starts of those that wait for it. A run stays
  // chosen for as long as it's held.
  claim if @change is not none {
    @chosen is some(index) and @plan.follows_from(@kept, index)
  } else {
    @plan == @kept
  }
  claim if @grip is some(grip) { @chosen == grip.index }
  claim if @change is some(:turning(_, from)) {
    @chosen is some(index) and from.follows_from(@kept, index) and from.is_named_apart()
  }
  claim @plan.is_named_apart() and @kept.is_named_apart()
  // This covers any method that's added later, too.
  claim every pub method except [add, remove, set_system] {
    if old @chosen is some(index) {
      @plan.differs_only_by_pushes(old @plan, index) and @kept.follows_from(old @kept, index)
    } else {
      @plan == old @plan
    }
  }

// The plan that a turn of this dial works from. It's the same one throughout a drag or a slide, so
// going back takes its pushes back.
fn starting_point(dial: Dial, change: Change?, shown: Plan) -> read Plan {
  if change is some(:turning(turned, from)) and turned == dial { from } else { shown }
}

pub fn Board.new(saved: Plan, choice: Size?) -> Board {
  claim result.plan == saved.named_apart() and result.is_at_rest()
  claim result.chosen
    == if choice is some(index) and index < saved.runs.size { choice } else { none }

  board_at_rest(saved.named_apart(), choice)
}

fn board_at_rest(take plan: Plan, choice: Size?) -> Board {
  proved require plan.is_named_apart()

  services = plan.services()
  clashes = find_clashes(plan.runs, services)
  var board = Board { kept: plan, plan, chosen: none, services, clashes, underlined: [] }
  board.choose(choice)
  board
}

pub fn Board.is_at_rest(self) -> Bool { @change is none and @grip is none }

pub fn Board.has_typed_draft(self) -> Bool { @change is some(:typing) }

// The plan whose fits are underlined, which during a move is the one from before it.
pub fn Board.unmoved(self) -> read Plan {
  claim if @chosen is some(index) { @underlined == fitting_starts(result.runs, @services, index) }

  starting_point(:start, @change, @plan)
}

// Ends any change, and keeps its draft.
pub fn Board.keep(edit self) {
  claim @kept == old @plan and @is_at_rest() and @chosen == old @chosen

  @come_to_rest(@plan)
}

// Ends any change, and goes back to the plan from before it.
pub fn Board.discard(edit self) {
  claim @plan == old @kept and @is_at_rest() and @chosen == old @chosen

  @come_to_rest(@kept)
}

// Ends any change and any grip, with `outcome` both on show and kept.
fn Board.come_to_rest(edit self, take outcome: Plan) {
  proved require outcome.is_named_apart()
  proved require if @chosen is some(index) {
    outcome.follows_from(@kept, index)
  } else {
    outcome == @kept
  }

  claim @kept == outcome and @is_at_rest() and @chosen == old @chosen

  // The underlines stood still during a move, but its pushes may have changed where the run fits.
  if @chosen is some(index) and outcome != @unmoved() {
    @underlined = fitting_starts(outcome.runs, @services, index)
  }

  if outcome != @plan { @clashes = find_clashes(outcome.runs, @services) }
  @plan = outcome
  @kept = outcome
  @change = none
  @grip = none
}

pub fn Board.choose(edit self, choice: Size?) {
  claim @kept == old @plan and @is_at_rest()
  claim @chosen == if choice is some(index) and index < @plan.runs.size { choice } else { none }

  @keep()
  if choice == @chosen { return }

  if choice is some(index) and index < @plan.runs.size {
    @underlined = fitting_starts(@plan.runs, @services, index)
    @chosen = index
  } else {
    @underlined = []
    @chosen = none
  }
}

pub fn Board.grab(edit self, grip: Grip) {
  claim @kept == old @plan and @change is none
  claim if grip.index < @plan.runs.size { identical(@grip, some(grip)) }

  @choose(grip.index)
  if @chosen is not none { @grip = grip }
}

pub fn Board.drag(edit self, pointer: Int, x: F64, y: F64) {
  claim @kept == old @kept and identical(@grip, old @grip)
  claim never panics

  // It turns just the dial that this pointer holds. Any other pointer does nothing.
  claim if @grip is some(grip) and grip.pointer == pointer {
    @has_turned(old self, grip.index, grip.dial, grip.wanted_at(x, y))
  } else {
    identical(self, old self)
  }

  grip = @grip else return
  if grip.pointer == pointer { @preview_turn(grip.dial, grip.wanted_at(x, y)) }
}

// Shows a draft with one of the chosen run's dials turned, as each step of a drag or a slide does.
// A key or a button that turns a dial does this once, and keeps it at once.
pub fn Board.preview_turn(edit self, dial: Dial, wanted: Int) {
  claim @continues(old self) and not @has_typed_draft()
  claim if @chosen is some(index) { @has_turned(old self, index, dial, wanted) }

  // Put within half a step of an underline on show, a run lands on it, is in no clash on show, and
  // leaves every other run where it was before the move.
  claim every start in old @underlined {
    if @chosen is some(index) and dial == :start and 2 * (wanted - start).abs() < night.step {
      @plan.runs[index].start == start
        and @plan.differs_only_at(starting_point(:start, old @change, old @plan), index)
        and every clash in @clashes { not clash.involves(@plan.runs[index]) }
    }
  }

  index = @chosen else return
  from = copy starting_point(dial, @change, @plan)
  prove from.is_named_apart()
  var draft = from
  draft.adjust(index, dial, wanted)

  // Turning a dial renames nothing.
  prove draft.is_named_apart()
  prove draft.differs_only_by_pushes(@plan, index)

  // The underlines on show are those of the plan that the move starts from.
  prove every start in @underlined {
    if dial == :start and 2 * (wanted - start).abs() < night.step {
      draft.runs[index].start == start
        and draft.differs_only_at(from, index)
        and every clash in find_clashes(draft.runs, @services) {
          not clash.involves(draft.runs[index])
        }
    }
  } by {
    if dial == :start and 2 * (wanted - start).abs() < night.step {
      prove fits(from.runs, @services, index, start)
      underlines_are_exact(from.runs, @services, index, start)
    }
  }

  @show_draft(draft, index, :turning(dial, from))
}

// The plan on show is what one adjustment makes of the plan from before this dial was first turned.
spec fn Board.has_turned(self, before: Board, index: Size, dial: Dial, wanted: Int) -> Bool {
  from = starting_point(dial, before.change, before.plan)
  @change == some(Change.turning(dial, from)) and @plan.is_adjustment_of(from, index, dial, wanted)
}

// The underline that's nearest to the chosen run's start.
pub fn Board.nearest_underline(self) -> Stepped? {
  claim (result is none) == @underlined.is_empty()
  claim if result is some(start) and @chosen is some(index) {
    @underlined.has(start)
      and every other in @underlined { is_preferred(start, other, @plan.runs[index].start) }
  }

  index = try @chosen
  nearest_start(@underlined, @plan.runs[index].start)
}

// Shows a draft with the name that's being typed. It's made from the kept plan, so clearing the
// field brings the kept name back.
pub fn Board.preview_name(edit self, typed: Str) {
  claim @continues(old self) and @has_typed_draft() == (@chosen is not none)
  claim differ_only_in_names(@plan.runs, @kept.runs)

  index = @chosen else return
  var draft = @kept
  draft.rename(index, typed)
  @show_draft(draft, index, :typing)
}

// Shows a draft with the number that's being typed, which is none if the text isn't one. It's made
// from the kept plan, so a number that goes on to be spoiled changes nothing.
pub fn Board.preview_number(edit self, dial: Dial, number: Int?) {
  claim @continues(old self) and @has_typed_draft() == (@chosen is not none)
  claim if @chosen is some(index) and number is some(wanted) {
    @plan.is_adjustment_of(@kept, index, dial, wanted)
  } else {
    @plan == @kept
  }

  index = @chosen else return
  var draft = @kept
  if number is some(wanted) { draft.adjust(index, dial, wanted) }
  @show_draft(draft, index, :typing)
}

// Shows a draft in which the chosen run waits for the one at `first`, or for nothing. It's made
// from the kept plan, so an option that she passes on her way to another leaves no mark.
pub fn Board.preview_wait(edit self, first: Size?) {
  require if @chosen is some(index) and first is some(other) {
    may_wait_for(@kept.runs, index, other)
  }

  claim fails == (old @chosen is some(index) and (old @kept).is_too_late(index, first))
  claim if succeeds and old @chosen is some(index) {
    @plan.has_new_wait(@kept, index, first) and @continues(old self) and @has_typed_draft()
  } else {
    identical(self, old self)
  }

  index = @chosen else return
  var draft = @kept
  draft.set_wait(index, first)
  @show_draft(draft, index, :typing)
}

// Nothing has been kept, and the same run is chosen and held.
spec fn Board.continues(self, before: Board) -> Bool {
  @kept == before.kept and @chosen == before.chosen and identical(@grip, before.grip)
}

fn Board.show_draft(edit self, take draft: Plan, index: Size, take change: Change) {
  proved require @chosen == index and draft.follows_from(@kept, index) and draft.is_named_apart()
  proved require if change is :turning(_, from) {
    from.follows_from(@kept, index) and from.is_named_apart()
  }

  claim @plan == draft and @change == change and @continues(old self)

  unmoved = starting_point(:start, change, draft)
  if unmoved != @unmoved() { @underlined = fitting_starts(unmoved.runs, @services, index) }
  @change = change

  // A pointer mostly stays within one step.
  if draft == @plan { return }

  @clashes = find_clashes(draft.runs, @services)
  @plan = draft
}

pub fn Board.aim_at(edit self, target: ServiceId) {
  require @plan.system.has(target)
  claim if old @chosen is some(index) {
    @kept.runs[index] == Run { ..(old @plan).runs[index], target }
  }

  index = @chosen else return
  var aimed = @plan
  aimed.runs[index].target = target
  @come_to_rest(aimed)
}

pub fn Board.add(edit self, run: Run) {
  require not @plan.is_full() and is_wait_kept(run, @plan.runs)

  spec added = old @plan.runs.size
  claim @kept.runs.size == added + 1 and @chosen == added and @is_at_rest()
  claim every other in 0..added { @kept.runs[other] == (old @plan).runs[other] }
  claim Run { ..@kept.runs[added], name: run.name, start: run.start } == run
  claim @underlined.is_empty() or @underlined.has(@plan.runs[added].start)

  var longer = @plan
  longer.add(run)
  self = board_at_rest(longer, @plan.runs.size)
}

pub fn Board.remove(edit self) {
  claim if old @chosen is some(index) {
    @kept.lacks_only(old @plan, index) and @chosen is none
  } else {
    identical(self, old self)
  }

  index = @chosen else return
  var shorter = @plan
  shorter.remove(index)
  self = board_at_rest(shorter, none)
}

pub fn Board.set_system(edit self, system: System) {
  // No run is moved, reshaped, re-aimed or removed, and a refusal changes nothing at all.
  claim @plan.runs == (old @plan).runs and @chosen == old @chosen
  claim succeeds == every run in @plan.runs { system.has(run.target) }
  claim if succeeds {
    @kept.system == system.named_apart() and @change is none
  } else {
    identical(self, old self)
  }

  var edited = @plan
  edited.set_system(system.named_apart())

  // A press on a run begins a drag, and only then finishes what was being typed.
  self = Board { ..board_at_rest(edited, @chosen), grip: @grip }
}
