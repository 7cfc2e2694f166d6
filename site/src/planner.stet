// The page's state: the plan, the run that's chosen, and any change that's under way.
import storage
import ./clashes { find_clashes }
import ./dials { Dial }
import ./fit { fitting_starts }
import ./grip { Grip }
import ./night { Stepped }
import ./plan { Plan }
import ./sample { sample_plan }
import ./services { Service }

live saved = storage.slot("plan", sample_plan, on.outside_change: follow_other_tab())

// The page opens on a run that needs moving, so that its underlines show from the start.
var choice: Size? = @saved.value.first_to_move()

// The plan as it is partway through a gesture. It's saved when that ends, unless it's canceled.
var draft: Plan? = none
var grip: Grip? = none

pub live plan = @draft else @saved.value

pub live chosen: Size? = if @choice is some(index) and index < @plan.runs.size {
  index
} else {
  none
}

pub live is_dragging = @grip is not none
pub live clashes = find_clashes(@plan.runs)

pub live underlined: List<Stepped> = if @chosen is some(index) {
  fitting_starts(@plan.runs, index)
} else {
  []
}

pub fn choose(index: Size?) {
  keep_draft()
  @choice = index
}

// Shows the chosen run with one of its dials turned, but doesn't save that yet.
pub fn preview(dial: Dial, wanted: Int) {
  index = @chosen else return
  var changed = @plan
  changed.adjust(index, dial, wanted)
  @draft = changed
}

pub fn adjust(dial: Dial, wanted: Int) {
  preview(dial, wanted)
  keep_draft()
}

// This starts from the saved name each time, so that clearing the field brings that back.
pub fn preview_name(typed: Str) {
  index = @chosen else return
  var changed = @saved.value
  changed.rename(index, typed)
  @draft = changed
}

pub fn aim_at(target: Service) {
  index = @chosen else return
  var changed = @plan
  changed.runs[index].target = target
  @draft = changed
  keep_draft()
}

pub fn keep_draft() {
  if @draft is some(draft) and draft != @saved.value { @saved.set(draft) }
  discard_draft()
}

pub fn discard_draft() {
  @draft = none
  @grip = none
}

// Gives up the change that's under way, or else lets go of the chosen run.
pub fn back_out() {
  if @draft is none and @grip is none { @choice = none }
  discard_draft()
}

pub fn grab(taken: Grip) { @grip = taken }

pub fn is_held_by(pointer: Int) -> Bool { @grip?.pointer == pointer }

pub fn drag(pointer: Int, x: F64, y: F64) {
  if @grip is some(grip) and grip.pointer == pointer { preview(grip.dial, grip.wanted_at(x, y)) }
}

// The other tab may have removed runs, so an index from before could now mean a different one.
fn follow_other_tab() {
  discard_draft()
  @choice = none
}
