// The page's state: the plan, the run that's chosen, and any change that's under way.
import storage
import ./clashes { find_clashes }
import ./dials { Dial }
import ./fit { fitting_starts }
import ./night { Stepped }
import ./sample { sample_plan }

live saved = storage.slot("plan", sample_plan, on.outside_change: follow_other_tab())

// The page opens on a run that needs moving, so that its underlines show from the start.
var choice: Size? = @saved.value.first_to_move()

pub live plan = @saved.value

pub live chosen: Size? = if @choice is some(index) and index < @plan.runs.size {
  index
} else {
  none
}

pub live clashes = find_clashes(@plan.runs)

pub live underlined: List<Stepped> = if @chosen is some(index) {
  fitting_starts(@plan.runs, index)
} else {
  []
}

pub fn choose(index: Size?) { @choice = index }

// Turns one of the chosen run's dials.
pub fn adjust(dial: Dial, wanted: Int) {
  index = @chosen else return
  var changed = copy @plan
  changed.adjust(index, dial, wanted)
  @saved.set(changed)
}

// The other tab may have removed runs, so an index from before could now mean a different one.
fn follow_other_tab() { @choice = none }
