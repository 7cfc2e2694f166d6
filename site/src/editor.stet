// The bar along the bottom, with the chosen run's settings.
import icons { Icon }
import widgets/toasts
import ./dials { Dial }
import ./focus
import ./naming { max_typed_length }
import ./planner
import ./run { Run }
import ./system_editor { ServiceOptions }
import ./typing { RunField }
import ./waits { may_wait_for }
import ./wording

pub view Editor() {
  <section class="editor" aria-label="Chosen run" tabindex="-1">
    if planner.chosen_run is some(run) {
      <div class="editor-top">
        <NameAndTarget key={planner.chosen} run={run}/>
        <WaitsFor run={run}/>
        <FitSummary run={run}/>
        <RunButtons/>
      </div>
      // Each run gets new sliders, or one that's still held would go on to change the next run.
      <div class="dials" key={run.name}>
        for dial in Dial.all { <Slider dial={dial} run={run}/> }
      </div>
    } else {
      <p class="editor-hint">
        "Choose a run to adjust it, and to underline every start at which it fits."
      </p>
    }
  </section>
}

view NameAndTarget(run: Run) {
  <div class="identity">
    <RunField
      aria-label="Name"
      max_length={max_typed_length}
      text={run.name}
      on.type={planner.preview_name(value)}
    />
    <span aria-hidden="true">"aimed at"</span>
    <select aria-label="Aimed at" value={run.target} on.change={planner.aim_at(value)}>
      <ServiceOptions/>
    </select>
  </div>
}

// For this many milliseconds after a letter, a list takes a space as more of an option's name.
const spelling_pause = 1000.0

view WaitsFor(run: Run) {
  // A list doesn't say whether it was open when it changed. But the page only hears keys while it's
  // closed, so a change comes from the closed list if a key that moves through it is down.
  var is_stepping = false
  var last_letter_at: F64? = none

  fn press(key: KeyEvent) {
    typing.press_in_draft(key)
    if key.ctrl or key.meta or key.alt { return }

    is_spelling = @last_letter_at is some(time) and key.time_stamp - time < spelling_pause
    is_letter = key.key.char_count() == 1 and (key.key != " " or is_spelling)
    if is_letter { @last_letter_at = key.time_stamp }

    is_step = key.key.starts_with("Arrow") or key.key is "Home" | "End" | "PageUp" | "PageDown"
    @is_stepping = is_letter or is_step

    if key.key == "Enter" and planner.has_typed_draft {
      key.prevent_default()  // It would open the list too.
      planner.keep_typed_draft()
    }
  }

  fn pick(first: Size?) {
    {
      if @is_stepping { planner.preview_wait(first) } else { planner.set_wait(first) }
    } catch refusal {
      toasts.show(wording.why_too_late(refusal), duration: 12s)
    }
  }

  <div class="waits-for">
    <label for="waits-for">"Waits for"</label>
    <select
      id="waits-for"
      value={run.waits_for}
      on.change={pick(value)}
      on.keydown={press(event)}
      on.keyup={@is_stepping = false}
      on.blur={planner.keep_typed_draft()}
    >
      <option value="">"Nothing"</option>
      for first, other in planner.plan.runs key first {
        if planner.chosen is some(index) and may_wait_for(planner.plan.runs, index, first) {
          <option value={first}>{other.name}</option>
        }
      }
    </select>
  </div>
}

view FitSummary(run: Run) {
  live earlier = planner.underlined.filter(start => start < run.start).max()
  live later = planner.underlined.filter(start => start > run.start).min()
  live sentence = planner.chosen.map(
    index => wording.fit_sentence(planner.unmoved, planner.services, index, planner.underlined)
  )

  <div class="fits">
    <button
      class="icon small"
      aria-label="Earlier fit"
      data-tip="Move to the previous start that fits"
      disabled={@earlier is none}
      on.click={planner.adjust(:start, @earlier else return)}
    >
      <Icon name={icons.chevron_left}/>
    </button>
    <button
      class="icon small"
      aria-label="Later fit"
      data-tip="Move to the next start that fits"
      disabled={@later is none}
      on.click={planner.adjust(:start, @later else return)}
    >
      <Icon name={icons.chevron_right}/>
    </button>
    if @sentence is some(sentence) { <p>{sentence}</p> }
  </div>
}

view RunButtons() {
  <div class="toolbar">
    <button
      class="ghost icon small"
      aria-label="Duplicate"
      data-tip="Duplicate"
      disabled={planner.plan.is_full()}
      on.click={planner.duplicate()}
    >
      <Icon name={icons.copy_plus}/>
    </button>
    <button
      class="ghost icon small"
      aria-label="Remove"
      data-tip="Remove"
      on.click={planner.remove()}
    >
      <Icon name={icons.trash}/>
    </button>
  </div>
}

view Slider(dial: Dial, run: Run) {
  // Only replacing a slider takes it from the pointer, so each Escape brings a new one.
  var escapes = 0

  <div class="dial">
    <label for="dial-{dial.name}">{dial.label}</label>
    <input
      id="dial-{dial.name}"
      key={@escapes}
      type="range"
      aria-label={dial.label}
      aria-valuetext={wording.dial_reading(dial, run)}
      min={dial.least}
      max={dial.most}
      step={dial.step}
      value={dial.read(run)}
      on.input={planner.preview_turn(dial, value)}
      on.change={planner.keep_draft()}
      on.pointerdown={
        focus.leave_field()
        planner.keep_draft()
      }
      // There's no change event if a slide ends where it began, or is interrupted.
      on.pointerup={planner.keep_draft()}
      on.pointercancel={planner.discard_draft()}
      on.keydown.escape={@escapes += 1}
    />
    if dial == :start {
      <b>{wording.dial_reading(dial, run)}</b>
    } else {
      <b>
        <RunField
          aria-label="{dial.label} in {wording.dial_unit(dial)}"
          inputmode="numeric"
          text={dial.read(run).with_commas()}
          on.type={planner.preview_number(dial, value)}
        />
        {wording.dial_unit(dial)}
      </b>
    }
  </div>
}
