// The list in which she picks the run that the chosen one waits for. Keys in the closed list count
// as typing, and a pick from the open one is a change of its own.
import widgets/toasts
import ./list_keys { ListKeys, is_shortcut }
import ./planner
import ./run { Run }
import ./typing
import ./waits { may_wait_for }
import ./wording

pub view WaitsFor(run: Run) {
  var keys = ListKeys()

  fn press(key: KeyEvent) {
    @keys.press(key)
    typing.press_in_draft(key)
    if key.key == "Enter" and not is_shortcut(key) and planner.has_typed_draft {
      key.prevent_default()  // It would open the list too.
      planner.keep_typed_draft()
    }
  }

  fn pick(first: Size?) {
    {
      if @keys.is_stepping { planner.preview_wait(first) } else { planner.set_wait(first) }
    } catch refusal {
      toasts.show(wording.why_too_late(refusal), duration: 12s)
    }
  }

  <div class="waits-for">
    <label for="waits-for">"Waits for"</label>
    <select
      id="waits-for"
      value={run.waits_for}
      on.change={pick(value)}
      on.keydown={press(event)}
      on.keyup={@keys.release()}
      on.blur={planner.keep_typed_draft()}
    >
      <option value="">"Nothing"</option>
      for first, other in planner.plan.runs key first {
        if planner.chosen is some(index) and may_wait_for(planner.plan.runs, index, first) {
          <option value={first}>{other.name}</option>
        }
      }
    </select>
  </div>
}
