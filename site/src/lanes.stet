// The top half of the timeline, where each run has a lane.
import ./night
import ./planner
import ./run { Run }
import ./run_shape { RunShape }
import ./shapes { percent }
import ./underlines { Underlines }

pub view Lanes() {
  <section class="lanes">
    <HourAxis title="Runs" marked={planner.chosen_run?.start}/>
    if planner.plan.runs.is_empty() {
      <p class="empty">"The night is empty. Add a run to begin."</p>
    }
    <ul>
      for index, run in planner.plan.runs key index { <Lane index={index} run={run}/> }
    </ul>
  </section>
}

pub view HourAxis(title: Str, marked: Int?) {
  <header class="axis">
    <h2>{title}</h2>
    <div class="hours" aria-hidden="true">
      for hour in 0..=night.length / 60 {
        is_covered = marked is some(minute) and (minute - 60 * hour).abs() < 30
        <span class.covered={is_covered} style.left="{percent(60 * hour)}%">
          {night.clock(60 * hour)}
        </span>
      }
      if marked is some(minute) {
        <b style.left="{percent(minute)}%">{night.clock(minute)}</b>
      }
    </div>
  </header>
}

view Lane(index: Size, run: Run) {
  live is_chosen = planner.chosen == index
  live awaited = planner.plan.awaited_by(run)?.name

  <li class="lane" class.chosen={@is_chosen}>
    <button
      class="caption plain"
      aria-label="Choose {run.name}"
      aria-pressed={@is_chosen}
      on.click={planner.choose(index)}
    >
      <strong>{run.name}</strong>
      <small>
        "{planner.target_of(run).name} · "
        <span class="span">{night.span(run.start, run.end())}</span>
      </small>
      if @awaited is some(name) { <small class="wait">"after {name}"</small> }
    </button>
    <div class="track">
      if @is_chosen { <Underlines/> }
      <RunShape index={index} run={run}/>
    </div>
  </li>
}
