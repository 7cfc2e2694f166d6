// A diagram of which services call which, and of how much of the chosen run each one gets.
import ./planner
import ./run { Run }
import ./services { Service, percent_passed, share }

const box_width = 88
const box_height = 36

table center(service: Service) -> (Int, Int) {
  :storefront => (45, 19)
  :search     => (152, 19)
  :checkout   => (259, 19)
  :catalog    => (152, 101)
  :payments   => (259, 101)
  :cache      => (45, 183)
  :database   => (259, 183)
}

pub view TrafficMap() {
  live run = planner.chosen_run

  <section class="traffic-map">
    <h2>"Where traffic goes"</h2>
    <svg viewBox="0 0 304 202" role="group" aria-label="The calls between the services">
      <marker
        id="arrow"
        viewBox="0 0 6 6"
        refX="6"
        refY="3"
        markerWidth="6"
        markerHeight="6"
        orient="auto"
      >
        <path d="M0 0 6 3 0 6z"/>
      </marker>
      for caller in Service.all {
        for callee in Service.all {
          if percent_passed(caller, callee) > 0 {
            <Call caller={caller} callee={callee} is_used={@run?.reaches(caller) else false}/>
          }
        }
      }
      for service in Service.all { <Node service={service} run={@run}/> }
    </svg>
    <small>
      "An arrow gives the share that a service passes on."
      if @run is some(run) { " A box gives the share of {run.name} that gets there." }
    </small>
  </section>
}

view Call(caller: Service, callee: Service, is_used: Bool) {
  (from_x, from_y) = center(caller)
  (to_x, to_y) = center(callee)
  percent = percent_passed(caller, callee)

  // A slanting arrow leaves and lands off center, to keep clear of the upright ones.
  lean = (to_x - from_x) / 4

  <g
    class="call"
    class.used={is_used}
    role="img"
    aria-label="{caller.label} passes {percent}% to {callee.label}"
  >
    <line
      x1={from_x + lean}
      y1={from_y + box_height / 2}
      x2={to_x - lean}
      y2={to_y - box_height / 2}
      marker-end="url(#arrow)"
    />
    <text x={(from_x + to_x) / 2} y={(from_y + to_y) / 2}>"{percent}%"</text>
  </g>
}

view Node(service: Service, run: Run?) {
  (x, y) = center(service)
  arriving = if run is some(chosen) { share(chosen.target, service) } else { 0 }

  <g class="node" class.used={arriving > 0} class.target={run?.target == service}>
    <rect
      x={x - box_width / 2}
      y={y - box_height / 2}
      width={box_width}
      height={box_height}
      rx="6"
    />
    <text class="name" x={x} y={if arriving > 0 { y - 7 } else { y }}>
      "{service.label} "
    </text>
    if arriving > 0 { <text x={x} y={y + 8}>"{F64(arriving) / 100.0}%"</text> }
  </g>
}
