// A sentence for each clash.
import icons { Icon }
import ./clashes { Clash }
import ./planner
import ./wording

pub view ClashList() {
  <section class="clash-list">
    <h2 aria-live="polite">{wording.clash_count(planner.clashes.size)}</h2>
    if planner.clashes.is_empty() {
      <p class="all-clear">
        <Icon name={icons.moon_star}/>
        "Every service stays within its ceiling all night."
      </p>
    }
    <ul tabindex="-1">
      for i, clash in planner.clashes key i { <ClashCard clash={clash}/> }
    </ul>
  </section>
}

view ClashCard(clash: Clash) {
  <li class="clash-card">
    <h3>{clash.service.label} <span>"{clash.duration()} min"</span></h3>
    <p>{wording.clash_sentence(clash, planner.plan.runs)}</p>
    <small>{wording.clash_detail(clash, planner.plan.runs)}</small>
  </li>
}
