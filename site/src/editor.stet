// The bar along the bottom, with the chosen run's settings.
import icons { Icon }
import widgets/toasts
import ./dials { Dial }
import ./field
import ./naming { max_typed_length }
import ./planner
import ./run { Run }
import ./system_editor { ServiceOptions }
import ./waits { may_wait_for }
import ./wording

pub view Editor() {
  <section class="editor" aria-label="Chosen run" tabindex="-1">
    if planner.chosen_run is some(run) {
      <div class="editor-top">
        <NameAndTarget key={planner.chosen} run={run}/>
        <WaitsFor run={run}/>
        <FitSummary run={run}/>
        <RunButtons/>
      </div>
      // Each run gets new sliders, or one that's still held would go on to change the next run.
      <div class="dials" key={run.name}>
        for dial in Dial.all { <Slider dial={dial} run={run}/> }
      </div>
    } else {
      <p class="editor-hint">
        "Choose a run to adjust it, and to underline every start at which it fits."
      </p>
    }
  </section>
}

view NameAndTarget(run: Run) {
  // What's in the field while it's being typed, which may be blank or end in a space.
  var typed: Text? = none
  live name: Text = if planner.is_typing and @typed is some(text) { text } else { run.name }

  fn type_name(text: Str) {
    @typed = text
    planner.preview_name(text)
  }

  fn finish() {
    @typed = none
    planner.finish_typing()
  }

  <div class="identity">
    <input
      aria-label="Name"
      // The number that a taken name gets may make it longer than one that's typed.
      maxlength={max(max_typed_length, @name.utf16_size())}
      autocomplete="off"
      value={@name}
      on.input={type_name(value)}
      on.blur={finish()}
      on.keydown.enter={finish()}
    />
    <span aria-hidden="true">"aimed at"</span>
    <select aria-label="Aimed at" value={run.target} on.change={planner.aim_at(value)}>
      <ServiceOptions/>
    </select>
  </div>
}

// For this many milliseconds after a letter, a list takes a space as more of an option's name.
const spelling_pause = 1000.0

view WaitsFor(run: Run) {
  // A list doesn't say whether it was open when it changed. But the page only hears keys while it's
  // closed, so a change comes from the closed list if a key that moves through it is down.
  var is_stepping = false
  var last_letter_at: F64? = none

  fn press(key: KeyEvent) {
    if key.ctrl or key.meta or key.alt { return }

    is_spelling = @last_letter_at is some(time) and key.time_stamp - time < spelling_pause
    is_letter = key.key.char_count() == 1 and (key.key != " " or is_spelling)
    if is_letter { @last_letter_at = key.time_stamp }

    is_step = key.key.starts_with("Arrow") or key.key is "Home" | "End" | "PageUp" | "PageDown"
    @is_stepping = is_letter or is_step

    if key.key == "Enter" and planner.is_typing {
      key.prevent_default()  // It would open the list too.
      planner.finish_typing()
    }
  }

  fn pick(first: Size?) {
    {
      if @is_stepping { planner.preview_wait(first) } else { planner.set_wait(first) }
    } catch refusal {
      toasts.show(wording.why_too_late(refusal), duration: 12s)
    }
  }

  <div class="waits-for">
    <label for="waits-for">"Waits for"</label>
    <select
      id="waits-for"
      value={run.waits_for}
      on.change={pick(value)}
      on.keydown={press(event)}
      on.keyup={@is_stepping = false}
      on.blur={planner.finish_typing()}
    >
      <option value="">"Nothing"</option>
      for first, other in planner.plan.runs key first {
        if planner.chosen is some(index) and may_wait_for(planner.plan.runs, index, first) {
          <option value={first}>{other.name}</option>
        }
      }
    </select>
  </div>
}

view FitSummary(run: Run) {
  live earlier = planner.underlined.filter(start => start < run.start).max()
  live later = planner.underlined.filter(start => start > run.start).min()
  live sentence = planner.chosen.map(
    index => wording.fit_sentence(planner.unmoved, planner.services, index, planner.underlined)
  )

  <div class="fits">
    <button
      class="icon small"
      aria-label="Earlier fit"
      data-tip="Move to the previous start that fits"
      disabled={@earlier is none}
      on.click={planner.adjust(:start, @earlier else return)}
    >
      <Icon name={icons.chevron_left}/>
    </button>
    <button
      class="icon small"
      aria-label="Later fit"
      data-tip="Move to the next start that fits"
      disabled={@later is none}
      on.click={planner.adjust(:start, @later else return)}
    >
      <Icon name={icons.chevron_right}/>
    </button>
    if @sentence is some(sentence) { <p>{sentence}</p> }
  </div>
}

view RunButtons() {
  <div class="toolbar">
    <button
      class="ghost icon small"
      aria-label="Duplicate"
      data-tip="Duplicate"
      disabled={planner.plan.is_full()}
      on.click={planner.duplicate()}
    >
      <Icon name={icons.copy_plus}/>
    </button>
    <button
      class="ghost icon small"
      aria-label="Remove"
      data-tip="Remove"
      on.click={planner.remove()}
    >
      <Icon name={icons.trash}/>
    </button>
  </div>
}

view Slider(dial: Dial, run: Run) {
  // Only replacing a slider takes it from the pointer, so each Escape brings a new one.
  var escapes = 0

  <div class="dial">
    <label for="dial-{dial.name}">{dial.label}</label>
    <input
      id="dial-{dial.name}"
      key={@escapes}
      type="range"
      aria-label={dial.label}
      aria-valuetext={wording.dial_reading(dial, run)}
      min={dial.least}
      max={dial.most}
      step={dial.step}
      value={dial.read(run)}
      on.input={planner.preview(dial, value)}
      on.change={planner.keep_draft()}
      on.pointerdown={
        field.leave()
        planner.keep_draft()
      }
      // There's no change event if a slide ends where it began, or is interrupted.
      on.pointerup={planner.keep_draft()}
      on.pointercancel={planner.discard_draft()}
      on.keydown.escape={@escapes += 1}
    />
    if dial == :start {
      <b>{wording.dial_reading(dial, run)}</b>
    } else {
      <b><DialField dial={dial} run={run}/>{wording.dial_unit(dial)}</b>
    }
  </div>
}

view DialField(dial: Dial, run: Run) {
  // The text is out of date once the typing has been kept or taken back, wherever the focus is.
  var typed: Text? = none
  live shown: Text = if planner.is_typing and @typed is some(text) {
    text
  } else {
    dial.read(run).with_commas()
  }

  fn type_number(text: Str) {
    @typed = text
    planner.preview_typed(dial, text)
  }

  fn finish() {
    @typed = none
    planner.finish_typing()
  }

  <input
    aria-label="{dial.label} in {wording.dial_unit(dial)}"
    inputmode="numeric"
    autocomplete="off"
    value={@shown}
    on.input={type_number(value)}
    on.blur={finish()}
    on.keydown.enter={finish()}
  />
}
