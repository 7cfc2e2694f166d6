// The marks under the chosen run's lane, one for each start at which it would fit.
import ./night
import ./planner
import ./shapes { percent }

pub view Underlines() {
  for start in planner.underlined {
    // There can be nearly a hundred of these, so Tab skips them. The keys have their own way.
    <button
      class="underline plain"
      tabindex="-1"
      aria-label="Start at {night.clock(start)}"
      style.left="{percent(start)}%"
      style.width="{percent(night.step)}%"
      on.click={planner.adjust(:start, start)}
    >
      <span>{night.clock(start)}</span>
    </button>
  }
}
