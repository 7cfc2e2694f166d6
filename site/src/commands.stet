// The things that can be done to the whole plan, from the toolbar or by a shortcut.
import icons { Icon }
import widgets/menus
import widgets/shortcuts
import widgets/toasts
import ./plan { Plan }
import ./planner
import ./sample { sample_plan }
import ./system { System }
import ./system_editor { EditSystemButton }
import ./undo_keys { is_redo, is_undo }
import ./wording

pub type Action = add | duplicate | remove | nearest_fit | undo | redo

pub live commands = [
  shortcuts.Command { id: Action.add, label: "Add a run", keys: "n" },
  shortcuts.Command {
    id: Action.nearest_fit,
    label: "Move the chosen run to its nearest fit",
    keys: "f",
  },
  shortcuts.Command { id: Action.duplicate, label: "Duplicate the chosen run", keys: "d" },
  shortcuts.Command { id: Action.remove, label: "Remove the chosen run", keys: "delete" },
  shortcuts.Command { id: Action.undo, label: "Undo", keys: undo_keys.undo },
  shortcuts.Command { id: Action.redo, label: "Redo", keys: undo_keys.redo },
]

var listener = shortcuts.Listener()

// A key that takes back unfinished typing has been dealt with by now, in typing.stet.
pub fn press(key: KeyEvent) {
  if key.key == "Escape" { return planner.back_out() }

  pressed = action_for(key) else return
  match pressed {
    :add => add_run()
    :duplicate => planner.duplicate()
    :remove => planner.remove()
    :nearest_fit => planner.move_to_nearest_fit()
    :undo => planner.undo()
    :redo => planner.redo()
  }
}

fn action_for(key: KeyEvent) -> Action? {
  if not is_undo(key) and not is_redo(key) { return @listener.press(key, @commands) }

  // The listener would leave these two to a field, where the browser's undo knows only the text.
  key.prevent_default()
  if is_undo(key) { :undo } else { :redo }
}

fn add_run() { planner.add(planner.plan.new_run()) }

action copy_schedule() {
  skip if running

  if await Clipboard.write(wording.schedule(planner.plan, planner.clashes)) {
    toasts.show("The schedule is on your clipboard.")
  } else {
    toasts.show("This browser wouldn't copy the schedule.")
  }
}

pub view Toolbar() {
  live is_empty = planner.plan.runs.is_empty()

  <div class="toolbar">
    <button
      class="ghost icon"
      aria-label="Undo"
      data-tip="Undo"
      disabled={not planner.can_undo}
      on.click={planner.undo()}
    >
      <Icon name={icons.undo_2}/>
    </button>
    <button
      class="ghost icon"
      aria-label="Redo"
      data-tip="Redo"
      disabled={not planner.can_redo}
      on.click={planner.redo()}
    >
      <Icon name={icons.redo_2}/>
    </button>
    <menus.Menu class="ghost icon" aria-label="More">
      view label() { <Icon name={icons.ellipsis}/> }
      <menus.MenuItem disabled={@is_empty} on.click={copy_schedule()}>
        "Copy the schedule"
      </menus.MenuItem>
      <menus.MenuItem on.click={planner.start_over(sample_plan)}>
        "Restore the sample night"
      </menus.MenuItem>
      <menus.MenuItem
        disabled={@is_empty}
        on.click={planner.start_over(Plan { system: planner.system, runs: [] })}
      >
        "Remove every run"
      </menus.MenuItem>
      <menus.MenuItem on.click={planner.start_over(Plan { system: System(), runs: [] })}>
        "Start a new system"
      </menus.MenuItem>
    </menus.Menu>
    <EditSystemButton/>
    <button class="primary" disabled={planner.plan.is_full()} on.click={add_run()}>
      if planner.plan.is_full() {
        "The night is full"
      } else {
        <Icon name={icons.plus}/>"Add a run"
      }
    </button>
  </div>
}
