// The whole timeline, with the runs' lanes above the services' strips.
import ./lanes { HourAxis, Lanes }
import ./night
import ./strips { StripList }

// The lanes scroll, if they have to, to keep this many strips on the screen.
const strips_in_view = 3

pub view Timeline() {
  // The minute that the pointer or the keys are on, at which every strip gives its reading.
  var probed: Int? = none
  live top = min(strips_in_view, strips.most_shared_first.size)

  <div class="in-view">
    <Lanes/>
    <section class="strips" id="strips">
      <ProbeKeys probed={edit @probed}/>
      <HourAxis title="Services" marked={@probed}/>
      <StripList services={strips.most_shared_first[..@top]} probed={edit @probed}/>
    </section>
  </div>
  <div id="lower-strips">
    <StripList services={strips.most_shared_first[@top..]} probed={edit @probed}/>
  </div>
}

// An unseen slider, by which the keys do what pointing at a strip does.
view ProbeKeys(edit probed: Int?) {
  var minute = 0

  <input
    type="range"
    class="sr-only"
    aria-label="Minute to read"
    aria-valuetext={night.clock(@minute)}
    min="0"
    max={night.length}
    value={@minute}
    on.focus={
      @probed = @minute
      Window.scroll_into_view("lower-strips")
      Window.scroll_into_view("strips")
    }
    on.input={
      @minute = value
      @probed = value
    }
    on.blur={@probed = none}
  />
}
