// The page's state, which is a board that's saved in the browser and can be taken back by Undo.
import storage
import extra/undo { History }
import ./board { Board }
import ./calls { ServiceId }
import ./clashes { Clash }
import ./dials { Dial }
import ./focus
import ./grip { Grip }
import ./load { Runs }
import ./plan { Plan }
import ./run { Run }
import ./sample { sample_plan }
import ./services { Service }
import ./system { System }

// Undo brings back the choice too, so that it shows which run it changed.
data Snapshot { plan: Plan, choice: Size? }

live saved = storage.slot("plan", sample_plan, on.outside_change: follow_other_tab())

// The page opens on a run that needs moving, so that its underlines show from the start.
var board = Board(@saved.value, @saved.value.first_to_move())

var history = History<Snapshot>.new()

pub live is_saved_plan_unreadable = @saved.is_unreadable
pub live can_undo = @history.can_undo()
pub live can_redo = @history.can_redo()
pub live has_typed_draft = @board.has_typed_draft()
pub live plan = @board.plan
pub live system = @board.plan.system
pub live services = @board.services
pub live chosen = @board.chosen
pub live chosen_run: Run? = @chosen.map(index => @plan.runs[index])
pub live clashes = @board.clashes
pub live underlined = @board.underlined
pub live unmoved = @board.unmoved()

// Every finished change is saved, and no draft is.
tested claim @board.kept == @saved.value.named_apart()

pub fn target_of(run: Run) -> Service {
  @services.first_where(service => service.id == run.target) else panic("a run's target exists")
}

// A view that reads only these needn't be redrawn while some other run is dragged.
pub fn runs_in(clash: Clash) -> Runs { @plan.runs.filter(run => clash.involves(run)) }

pub fn choose(index: Size?) { update_board(it => it.choose(index)) }

pub fn preview_turn(dial: Dial, wanted: Int) { @board.preview_turn(dial, wanted) }

pub fn adjust(dial: Dial, wanted: Int) {
  preview_turn(dial, wanted)
  keep_draft()
}

pub fn preview_name(typed: Str) { @board.preview_name(typed) }

pub fn preview_number(dial: Dial, typed: Str) { @board.preview_number(dial, dial.wanted_by(typed)) }

// A field may lose the focus after a drag or a slide has begun, and mustn't end that.
pub fn keep_typed_draft() {
  if @has_typed_draft { keep_draft() }
}

pub fn aim_at(target: ServiceId) { update_board(it => it.aim_at(target)) }

pub fn preview_wait(first: Size?) { @board.preview_wait(first) }

pub fn set_wait(first: Size?) {
  keep_draft()
  preview_wait(first)
  keep_draft()
}

pub fn move_to_nearest_fit() {
  if @board.nearest_underline() is some(start) { adjust(:start, start) }
}

pub fn add(take run: Run) {
  if @plan.is_full() { return }

  update_board(it => it.add(run))
  Window.focus(focus.shape_id(@plan.runs.size - 1))
}

pub fn duplicate() {
  if @chosen is some(index) { add(@plan.runs[index]) }
}

pub fn remove() { update_board(it => it.remove()) }

pub fn set_system(edited: System) { update_board(it => it.set_system(edited)) }

pub fn start_over(fresh: Plan) { update_board(it => it = Board(fresh, fresh.first_to_move())) }

// If an update keeps a new plan, that's a change, so this saves it as one step to undo.
fn update_board<E>(update: fn(edit Board) fails E) fails E {
  before = take_snapshot()
  var updated = @board
  update(edit updated)
  @board = updated
  if @board.kept != before.plan {
    @history.record(before)
    @saved.set(@board.kept)
  }
}

pub fn undo() {
  keep_draft()
  var snapshot = take_snapshot()
  if @history.undo(edit snapshot) { restore(snapshot) }
}

pub fn redo() {
  keep_draft()
  var snapshot = take_snapshot()
  if @history.redo(edit snapshot) { restore(snapshot) }
}

fn take_snapshot() -> Snapshot { Snapshot { plan: @board.kept, choice: @board.chosen } }

fn restore(snapshot: Snapshot) {
  @saved.set(snapshot.plan)
  @board = Board(snapshot.plan, snapshot.choice)
  if @chosen is some(index) { focus.follow_choice(index) }
}

pub fn keep_draft() { update_board(it => it.keep()) }

pub fn discard_draft() { @board.discard() }

// Gives up the change that's under way, or else lets go of the chosen run.
pub fn back_out() {
  if @board.is_at_rest() { choose(none) } else { discard_draft() }
}

pub fn grab(grip: Grip) { update_board(it => it.grab(grip)) }

pub fn is_held_by(pointer: Int) -> Bool { @board.grip?.pointer == pointer }

pub fn drag(pointer: Int, x: F64, y: F64) { @board.drag(pointer, x, y) }

// A tab that the browser has frozen hears nothing of what the others save.
task catch_up {
  loop {
    await Window.wait_for(["visibilitychange", "pageshow"])
    @saved.read_again()
  }
}

// A page that's hidden may never run again, so any change that's under way is kept as it stands.
task keep_on_leaving {
  loop {
    await Window.wait_for(["visibilitychange", "pagehide"])
    keep_draft()
  }
}

// The other tab may have removed runs, so an index from before could now mean a different one.
// Going back to a step from before would erase its work.
fn follow_other_tab() {
  @history.clear()
  @board = Board(@saved.value, none)
}
