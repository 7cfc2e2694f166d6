// The bar along the bottom, with the chosen run's settings.
import icons { Icon }
import ./dials { Dial }
import ./focus
import ./naming { max_typed_length }
import ./planner
import ./run { Run }
import ./service_options { ServiceOptions }
import ./typing { RunField }
import ./waits_for { WaitsFor }
import ./wording

pub view Editor() {
  <section class="editor" aria-label="Chosen run" tabindex="-1">
    if planner.chosen_run is some(run) {
      <div class="editor-top">
        <NameAndTarget key={planner.chosen} run={run}/>
        <WaitsFor run={run}/>
        <FitSummary run={run}/>
        <RunButtons/>
      </div>
      // Each run gets new sliders, or one that's still held would go on to change the next run.
      <div class="dials" key={run.name}>
        for dial in Dial.all { <Slider dial={dial} run={run}/> }
      </div>
    } else {
      <p class="editor-hint">
        "Choose a run to adjust it, and to underline every start at which it fits."
      </p>
    }
  </section>
}

view NameAndTarget(run: Run) {
  <div class="identity">
    <RunField
      aria-label="Name"
      max_length={max_typed_length}
      text={run.name}
      on.type={planner.preview_name(value)}
    />
    <span aria-hidden="true">"aimed at"</span>
    <select aria-label="Aimed at" value={run.target} on.change={planner.aim_at(value)}>
      <ServiceOptions/>
    </select>
  </div>
}

view FitSummary(run: Run) {
  live earlier = planner.underlined.filter(start => start < run.start).max()
  live later = planner.underlined.filter(start => start > run.start).min()
  live sentence = planner.chosen.map(
    index => wording.fit_sentence(planner.unmoved, planner.services, index, planner.underlined)
  )

  <div class="fits">
    <button
      class="icon small"
      aria-label="Earlier fit"
      data-tip="Move to the previous start that fits"
      disabled={@earlier is none}
      on.click={planner.adjust(:start, @earlier else return)}
    >
      <Icon name={icons.chevron_left}/>
    </button>
    <button
      class="icon small"
      aria-label="Later fit"
      data-tip="Move to the next start that fits"
      disabled={@later is none}
      on.click={planner.adjust(:start, @later else return)}
    >
      <Icon name={icons.chevron_right}/>
    </button>
    if @sentence is some(sentence) { <p>{sentence}</p> }
  </div>
}

view RunButtons() {
  <div class="toolbar">
    <button
      class="ghost icon small"
      aria-label="Duplicate"
      data-tip="Duplicate"
      disabled={planner.plan.is_full()}
      on.click={planner.duplicate()}
    >
      <Icon name={icons.copy_plus}/>
    </button>
    <button
      class="ghost icon small"
      aria-label="Remove"
      data-tip="Remove"
      on.click={planner.remove()}
    >
      <Icon name={icons.trash}/>
    </button>
  </div>
}

view Slider(dial: Dial, run: Run) {
  // Only replacing a slider takes it from the pointer, so each Escape brings a new one.
  var escapes = 0

  <div class="dial">
    <label for="dial-{dial.name}">{dial.label}</label>
    <input
      id="dial-{dial.name}"
      key={@escapes}
      type="range"
      aria-label={dial.label}
      aria-valuetext={wording.dial_reading(dial, run)}
      min={dial.least}
      max={dial.most}
      step={dial.step}
      value={dial.read(run)}
      on.input={planner.preview_turn(dial, value)}
      on.change={planner.keep_draft()}
      on.pointerdown={
        focus.leave_field()
        planner.keep_draft()
      }
      // There's no change event if a slide ends where it began, or is interrupted.
      on.pointerup={planner.keep_draft()}
      on.pointercancel={planner.discard_draft()}
      on.keydown.escape={@escapes += 1}
    />
    if dial == :start {
      <b>{wording.dial_reading(dial, run)}</b>
    } else {
      <b>
        <RunField
          aria-label="{dial.label} in {wording.dial_unit(dial)}"
          inputmode="numeric"
          text={dial.read(run).with_commas()}
          on.type={planner.preview_number(dial, value)}
        />
        {wording.dial_unit(dial)}
      </b>
    }
  </div>
}
