// The top half of the timeline, where each run has a lane.
import ./night
import ./planner
import ./run { Run }
import ./run_shape { RunShape }
import ./shapes { percent }
import ./underlines { Underlines }

pub view Lanes() {
  <section class="lanes">
    <HourAxis title="Runs"/>
    if planner.plan.runs.is_empty() {
      <p class="empty">"The night is empty. Add a run to begin."</p>
    }
    <ul>
      for index, run in planner.plan.runs key index { <Lane index={index} run={run}/> }
    </ul>
  </section>
}

pub view HourAxis(title: Str) {
  <header class="axis">
    <h2>{title}</h2>
    <div class="hours" aria-hidden="true">
      for hour in 0..=night.length / 60 {
        <span style.left="{percent(60 * hour)}%">{night.clock(60 * hour)}</span>
      }
    </div>
  </header>
}

view Lane(index: Size, run: Run) {
  live is_chosen = planner.chosen == index

  <li class="lane" class.chosen={@is_chosen}>
    <button
      class="caption plain"
      aria-label="Choose {run.name}"
      aria-pressed={@is_chosen}
      on.click={planner.choose(index)}
    >
      <strong>{run.name}</strong>
      <small>
        "{run.target.label} · " <span class="span">{night.span(run.start, run.end())}</span>
      </small>
    </button>
    <div class="track">
      if @is_chosen { <Underlines/> }
      <RunShape index={index} run={run}/>
    </div>
  </li>
}
