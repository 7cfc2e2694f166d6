// The bottom half of the timeline, where each service has a strip of stacked curves.
import ./clashes { Clash }
import ./load { highest, total }
import ./night
import ./planner
import ./run { requests }
import ./services { Service, share }
import ./shapes

// Runs meet on the services that are most shared, so those go nearest to the lanes.
pub live most_shared_first = planner.services.sorted_by(
  service => -planner.services.count(target => share(target.id, service) > 0)
)

pub view StripList(services: [Service], edit probed: Int?) {
  <ul>
    for service in services { <Strip service={service} probed={edit @probed}/> }
  </ul>
}

view Strip(service: Service, edit probed: Int?) {
  live peak = requests(highest(planner.plan.runs, service, 0, night.length))
  live clashes = planner.clashes.filter(clash => clash.service == service)

  // Every ceiling is at the same height, until a strip has to shrink to keep its peak in view.
  live top = max(1.25 * F64(service.ceiling), F64(@peak))

  <li class="strip" id="service-{service.id}">
    <div class="caption">
      <strong>{service.name}</strong>
      if @probed is some(minute) {
        <Reading
          label=""
          amount={requests(total(planner.plan.runs, service, minute))}
          ceiling={service.ceiling}
        />
      } else {
        <Reading label="peak " amount={@peak} ceiling={service.ceiling}/>
      }
    </div>
    <div
      class="track"
      on.pointermove={@probed = minute_under(event)}
      on.pointerleave={@probed = none}
    >
      <svg
        class="plot"
        viewBox="0 0 {night.length} {@top}"
        preserveAspectRatio="none"
        aria-hidden="true"
      >
        // Heights are percentages, since a browser cuts a length short at about 33 million.
        for clash in @clashes key clash.from {
          <rect class="clash-band" x={clash.from} width={clash.duration()} height="100%"/>
        }
        <Stack service={service}/>
        for clash in @clashes key clash.from { <Excess clash={clash} top={@top}/> }
        <line class="ceiling" x1="0" x2={night.length} y1={service.ceiling} y2={service.ceiling}/>
      </svg>
      if @probed is some(minute) { <i class="probe" style.left="{shapes.percent(minute)}%"></i> }
    </div>
  </li>
}

fn minute_under(pointer: PointerEvent) -> Int {
  (pointer.x / pointer.width * F64(night.length)).round().to_int_clamped(0, night.length)
}

view Reading(label: Str, amount: Int, ceiling: Int) {
  <small>
    <span class.clash-reading={amount > ceiling}>"{label}{amount.with_commas()}"</span>
    " of {ceiling.with_commas()} req/s"
  </small>
}

view Stack(service: Service) {
  for layer in shapes.stack(planner.plan.runs, service, planner.chosen) key layer.index {
    <polygon
      class="layer shade-{shapes.shade(layer.index)}"
      class.chosen={planner.chosen == layer.index}
      points={layer.points}
    >
      <title>{layer.name}</title>
    </polygon>
  }
}

view Excess(clash: Clash, top: F64) {
  live runs = planner.runs_in(clash)
  ceiling = clash.service.ceiling
  width = clash.duration()

  // This inner frame crops the total to the part that's above the ceiling.
  <svg
    x={clash.from}
    y={ceiling}
    width={width}
    height="100%"
    viewBox="{clash.from} {ceiling} {width} {top}"
  >
    <polygon class="clash-part" points={shapes.area(@runs, clash.service, clash.from, clash.to)}/>
  </svg>

  // A total that's barely over has no area to color, so the ceiling is colored too.
  <line class="clash-line" x1={clash.from} x2={clash.to} y1={ceiling} y2={ceiling}/>
}
