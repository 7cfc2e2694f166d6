// The page's state: the plan, the run that's chosen, and any change that's under way.
import storage
import extra/undo { History }
import ./clashes { find_clashes }
import ./dials { Dial }
import ./fit { fitting_starts }
import ./grip { Grip }
import ./night { Stepped }
import ./plan { Plan }
import ./run { Run }
import ./sample { sample_plan }
import ./services { Service }

// Undo brings back the choice too, so that it shows which run it changed.
data Snapshot { plan: Plan, choice: Size? }

live saved = storage.slot("plan", sample_plan, on.outside_change: follow_other_tab())

live kept = @saved.value.named_apart()

// The page opens on a run that needs moving, so that its underlines show from the start.
var choice: Size? = @saved.value.first_to_move()

// The plan as it is partway through a gesture. It's saved when that ends, unless it's canceled.
var draft: Plan? = none
var grip: Grip? = none

var history = History<Snapshot>.new()

pub live can_undo = @history.can_undo()
pub live can_redo = @history.can_redo()
pub live plan = @draft else @kept

pub live chosen: Size? = if @choice is some(index) and index < @plan.runs.size {
  index
} else {
  none
}

pub live chosen_run: Run? = @chosen.map(index => @plan.runs[index])
pub live is_dragging = @grip is not none
pub live clashes = find_clashes(@plan.runs)

pub live underlined: List<Stepped> = if @chosen is some(index) {
  fitting_starts(@plan.runs, index)
} else {
  []
}

pub fn choose(index: Size?) {
  keep_draft()
  @choice = index
}

// Shows the chosen run with one of its dials turned, but doesn't save that yet.
pub fn preview(dial: Dial, wanted: Int) {
  index = @chosen else return
  var changed = @plan
  changed.adjust(index, dial, wanted)
  @draft = changed
}

pub fn adjust(dial: Dial, wanted: Int) {
  preview(dial, wanted)
  keep_draft()
}

// This starts from the saved name each time, so that clearing the field brings that back.
pub fn preview_name(typed: Str) {
  index = @chosen else return
  var changed = @kept
  changed.rename(index, typed)
  @draft = changed
}

pub fn aim_at(target: Service) {
  index = @chosen else return
  change(edited => edited.runs[index].target = target)
}

pub fn move_to_nearest_fit() {
  index = @chosen else return
  if @plan.nearest_fit(index) is some(start) { adjust(:start, start) }
}

pub fn add(take run: Run) {
  if @plan.is_full() { return }

  index = @plan.runs.size
  change(edited => edited.add(run))
  @choice = index
  Window.focus("run-{index}")
}

pub fn duplicate() {
  if @chosen is some(index) { add(@plan.runs[index]) }
}

pub fn remove() {
  index = @chosen else return
  change(edited => _ = edited.runs.remove(index))
  @choice = none
}

pub fn start_over(fresh: Plan) {
  change(edited => edited = fresh)
  @choice = fresh.first_to_move()
}

// Makes a change and saves it, as one step to undo.
fn change(make_change: fn(edit Plan)) {
  var changed = @plan
  make_change(edit changed)
  @draft = changed
  keep_draft()
}

pub fn undo() {
  keep_draft()
  var snapshot = Snapshot { plan: @plan, choice: @choice }
  if @history.undo(edit snapshot) { restore(snapshot) }
}

pub fn redo() {
  keep_draft()
  var snapshot = Snapshot { plan: @plan, choice: @choice }
  if @history.redo(edit snapshot) { restore(snapshot) }
}

fn restore(snapshot: Snapshot) {
  @saved.set(snapshot.plan)
  @choice = snapshot.choice
}

pub fn keep_draft() {
  if @draft is some(draft) and draft != @kept {
    @history.record(Snapshot { plan: @kept, choice: @choice })
    @saved.set(draft)
  }

  discard_draft()
}

pub fn discard_draft() {
  @draft = none
  @grip = none
}

// Gives up the change that's under way, or else lets go of the chosen run.
pub fn back_out() {
  if @draft is none and @grip is none { @choice = none }
  discard_draft()
}

pub fn grab(taken: Grip) { @grip = taken }

pub fn is_held_by(pointer: Int) -> Bool { @grip?.pointer == pointer }

pub fn drag(pointer: Int, x: F64, y: F64) {
  if @grip is some(grip) and grip.pointer == pointer { preview(grip.dial, grip.wanted_at(x, y)) }
}

// A tab that the browser has frozen hears nothing of what the others save.
task catch_up {
  loop {
    await Window.wait_for(["visibilitychange", "pageshow"])
    @saved.read_again()
  }
}

// The other tab may have removed runs, so an index from before could now mean a different one.
// Going back to a step from before would erase its work.
fn follow_other_tab() {
  @history.clear()
  discard_draft()
  @choice = none
}
