// What the timeline's marks mean, and how to work it.
import icons { Icon }
import widgets/dialog
import widgets/shortcuts
import ./commands
import ./night

pub view Legend() {
  <ul class="legend" aria-label="Legend">
    <li><i class="legend-chosen"></i>"Chosen run"</li>
    <li><i class="legend-fit"></i>"Starts where it fits"</li>
    <li><i class="legend-ceiling"></i>"Ceiling"</li>
  </ul>
}

pub view HelpButton() {
  var is_open = false

  <button class="ghost icon" aria-label="Help" data-tip="Help" on.click={@is_open = true}>
    <Icon name={icons.info}/>
  </button>
  if @is_open {
    <dialog.Dialog class="help" aria-label="How it works" on.close={@is_open = false}>
      <h2>"How it works"</h2>
      <p>
        "Drag a run to move it, or click an underline to start it there. Its three handles set "
        "its ramp, its peak and its hold. It ramps down as it ramped up."
      </p>
      <p>
        "A minute is part of a clash if a service gets more than its ceiling at any instant of it. "
        "Every run that's sending it traffic then is named."
      </p>
      <p>
        "Choose a run by its name, and Tab goes on to it. The left and right arrows then move it "
        "by {night.step} minutes, and further with Shift. Escape cancels a drag."
      </p>
      <p>
        "A run that waits for another never starts before that one ends, and is pushed when it moves "
        "or grows. A start that would push a run isn't underlined."
      </p>
      <p>"To read a minute's totals, point at the services, or Tab to them and use the arrows."</p>
      <p>
        "To plan on your own services and calls, edit the system, or start a new one from the More "
        "menu. What you type there counts once you press Enter or leave the field."
      </p>
      <shortcuts.Sheet commands={commands.commands}/>
      <button on.click={@is_open = false}>"Close"</button>
    </dialog.Dialog>
  }
}
