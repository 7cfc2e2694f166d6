// A sentence for each clash, and the nearest way out for each of its runs.
import icons { Icon }
import ./clashes { Clash }
import ./fit { Headroom }
import ./night { Stepped }
import ./planner
import ./wording

pub view ClashList() {
  live headroom = Headroom(planner.plan.runs, planner.services)
  live nearest_fits = List.filled_by(@headroom.runs.size, index => @headroom.nearest_fit(index))

  <section class="clash-list" id="clashes">
    <h2 aria-live="polite">{wording.clash_count(planner.clashes.size)}</h2>
    if planner.clashes.is_empty() {
      <p class="all-clear">
        <Icon name={icons.moon_star}/>
        "Every service stays within its ceiling all night."
      </p>
    }
    <ul tabindex="-1">
      for clash in planner.clashes key (clash.service.id, clash.from) {
        <ClashCard clash={clash} nearest_fits={@nearest_fits}/>
      }
    </ul>
  </section>
}

// On a narrow screen the sentences are far down the page, so this leads to them from the top.
pub view ClashLink() {
  if not planner.clashes.is_empty() {
    <button class="link clash-link" on.click={Window.scroll_to("clashes")}>
      "See {wording.clash_count(planner.clashes.size)}"
    </button>
  }
}

view ClashCard(clash: Clash, nearest_fits: List<Stepped?>) {
  live runs = planner.runs_in(clash)

  <li class="clash-card">
    <h3>{clash.service.name} <span>"{clash.duration()} min"</span></h3>
    <p>{wording.clash_sentence(clash, @runs)}</p>
    <small>{wording.clash_detail(clash, @runs)}</small>
    <h4>{wording.clash_moment(clash, @runs)}</h4>
    <dl class="senders" aria-label="What each run sends at the highest point">
      for i, (name, amount) in wording.clash_senders(clash, @runs) key i {
        <div><dt>{name}</dt><dd>{amount}</dd></div>
      }
    </dl>
    <div class="fixes">
      for index, run in planner.plan.runs key index {
        if clash.involves(run) and nearest_fits[index] is some(start) {
          <Fix index={index} name={run.name} start={start}/>
        }
      }
    </div>
  </li>
}

view Fix(index: Size, name: Str, start: Stepped) {
  fn move_run() {
    planner.choose(index)
    planner.adjust(:start, start)
  }

  <button class="small" on.click={move_run()}>"Move {name} to {night.clock(start)}"</button>
}
