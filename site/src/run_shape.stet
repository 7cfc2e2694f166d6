// A run as it's drawn in its lane, where the pointer and the keys move and reshape it.
import page
import ./dials { Dial }
import ./focus
import ./grip { Grip }
import ./night
import ./planner
import ./run { Run }
import ./shapes { percent }
import ./waits { leeway_of }

// How far Shift and an arrow move a run, in minutes.
const stride = 30

pub view RunShape(index: Size, run: Run) {
  live leeway = leeway_of(planner.plan.runs, index)

  fn grab(dial: Dial, pointer: PointerEvent) {
    if pointer.button != 0 { return }

    track = page.rect(".lane .track") else return
    focus.leave_field()
    planner.grab(Grip {
      pointer: pointer.id,
      index,
      dial,
      value: dial.read(run),
      x: pointer.client_x,
      y: pointer.client_y,
      track_width: track.width,
    })

    // A finger leaves the focus where it was, and the lane mustn't scroll from under it.
    if pointer.touch { focus.follow_choice(index, may_scroll: false) }
  }

  fn press(key: KeyEvent) {
    (dial, wanted) = adjustment_for(key, run) else return
    key.prevent_default()
    planner.choose(index)
    planner.adjust(dial, wanted)
  }

  <div
    id={focus.shape_id(index)}
    class="run shade-{shapes.shade(index)}"
    style.left="{percent(run.start)}%"
    style.width="{percent(run.duration())}%"
    // The focus chooses a run, so Tab has to pass the others by on its way to the editor.
    tabindex={if planner.chosen == index { 0 } else { -1 }}
    role="slider"
    aria-label="Start of {run.name}"
    aria-valuemin={@leeway.from}
    aria-valuemax={@leeway.to - run.duration()}
    aria-valuenow={run.start}
    aria-valuetext={night.clock(run.start)}
    on.focus={if planner.chosen != index { planner.choose(index) }}
    on.keydown={press(event)}
    // A handle's press has to bubble to here, or the pointer wouldn't be followed outside the run.
    on.pointerdown={if event.target_is_self { grab(:start, event) }}
    on.pointermove={planner.drag(event.id, event.client_x, event.client_y)}
    on.pointerup={if planner.is_held_by(event.id) { planner.keep_draft() }}
    on.pointercancel={if planner.is_held_by(event.id) { planner.discard_draft() }}
    // If the browser's own menu takes the release, there's no pointerup. A handle loses a finger
    // too, but only to the run.
    on.lostpointercapture={
      if event.target_is_self and planner.is_held_by(event.id) { planner.keep_draft() }
    }
  >
    <Profile run={run}/>
    if planner.chosen == index {
      peak_fraction = shapes.peak_fraction(run)
      shoulder = 100.0 * F64(run.ramp) / F64(run.duration())
      <i
        class="handle ramp"
        title="Ramp"
        style.left="{shoulder}%"
        style.--peak-fraction="{peak_fraction}"
        on.pointerdown={grab(:ramp, event)}
      ></i>
      <i
        class="handle peak"
        title="Peak"
        style.--peak-fraction="{peak_fraction}"
        on.pointerdown={grab(:peak, event)}
      ></i>
      <i class="handle hold" title="Hold" on.pointerdown={grab(:hold, event)}></i>
    }
  </div>
}

fn adjustment_for(key: KeyEvent, run: Run) -> (Dial, Int)? {
  if key.ctrl or key.alt or key.meta { return none }

  minutes = if key.shift { stride } else { night.step }
  match key.key {
    "ArrowLeft" => (Dial.start, run.start - minutes)
    "ArrowRight" => (Dial.start, run.start + minutes)
    "Home" => (Dial.start, 0)
    "End" => (Dial.start, run.latest_start())
    else => none
  }
}

view Profile(run: Run) {
  live target = planner.target_of(run)

  <svg
    class="plot"
    viewBox="{run.start} 0 {run.duration()} {F64(run.peak) / shapes.peak_fraction(run)}"
    preserveAspectRatio="none"
    aria-hidden="true"
  >
    <polygon class="profile" points={shapes.run_outline(run, @target)}/>
    for i, clash in planner.clashes key i {
      if clash.involves(run) {
        <polygon class="clash-part" points={shapes.clashing_part(run, @target, clash)}/>
      }
    }
  </svg>
}
