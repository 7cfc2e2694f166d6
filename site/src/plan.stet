// A night's plan, and each way of changing it.
import json { Json }
import unicode
import ./clashes { find_clashes }
import ./dials { Dial }
import ./drops { dropped }
import ./fit { fitting_starts, is_nearest_fit }
import ./load { Runs, max_runs }
import ./night { Stepped }
import ./run { Run }

pub data Plan { runs: Runs }

pub Plan is Json

// Dragging, the sliders and the keys all change a run through this.
pub fn Plan.adjust(edit self, index: Size, dial: Dial, wanted: Int) {
  require index < @runs.size
  claim @runs.size == old @runs.size
  claim every other in 0..@runs.size { other == index or @runs[other] == (old @runs)[other] }
  claim every start: Stepped {
    if dial == :start and wanted == start and start <= (old @runs)[index].latest_start() {
      @runs == dropped(old @runs, index, start)
    }
  }

  @runs[index] = dial.turn(@runs[index], wanted)
}

// The fitting start that's closest to the run's own, or the earlier of two that are as close.
pub fn Plan.nearest_fit(self, index: Size) -> Stepped? {
  require index < @runs.size
  claim (result is none) == fitting_starts(@runs, index).is_empty()
  claim if result is some(start) { fitting_starts(@runs, index).has(start) }
  claim if result is some(start) { is_nearest_fit(@runs, index, start) }

  fitting_starts(@runs, index).min_by(start => (start - @runs[index].start).abs())
}

// The last in the list of the runs that cause the night's first clash.
pub fn Plan.first_to_move(self) -> Size? {
  clashes = find_clashes(@runs)
  clash = try clashes.first()
  @runs.find_last_where(run => clash.involves(run))
}

pub fn Plan.is_full(self) -> Bool { @runs.size == max_runs }

// Adds a run at the nearest start that fits, if there is one.
pub fn Plan.add(edit self, run: Run) {
  require not @is_full()

  index = @runs.size
  @runs.push(run)
  @rename(index, run.name)
  if @nearest_fit(index) is some(start) { @adjust(index, :start, start) }
}

// A clash names its runs, so a name that's taken gets a number, and a blank one is ignored.
pub fn Plan.rename(edit self, index: Size, typed: Str) {
  require index < @runs.size

  wanted = unicode.trim(typed)
  if unicode.name_key(wanted).is_empty() { return }

  var taken = @runs.map(run => unicode.name_key(run.name))
  _ = taken.remove(index)
  var name: Text = wanted, number = 1
  while taken.has(unicode.name_key(name)) {
    number += 1
    name = "{wanted} {number}"
  }

  @runs[index].name = name
}
