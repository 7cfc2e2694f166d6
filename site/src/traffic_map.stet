// A diagram of which services call which, and of how much of the chosen run each one gets.
import ./calls { Share }
import ./map_layout {
  Arrow, Node, box_width, is_too_wide, lay_out, line_height, line_width, map_width,
}
import ./planner
import ./services { share }
import ./wording

pub view TrafficMap() {
  live layout = lay_out(planner.system)
  live target = planner.chosen_run?.target
  live arriving = Map.of(planner.services, service => {
    (service.id, if @target is some(id) { share(id, service) } else { 0 })
  })

  <section class="traffic-map">
    <h2>"Where traffic goes"</h2>
    <svg
      viewBox="0 0 {map_width} {@layout.height}"
      role="group"
      aria-label="The calls between the services"
    >
      <marker
        id="arrow"
        viewBox="0 0 6 6"
        refX="6"
        refY="3"
        markerWidth="6"
        markerHeight="6"
        orient="auto"
      >
        <path d="M0 0 6 3 0 6z"/>
      </marker>
      for i, arrow in @layout.arrows key i {
        <CallArrow arrow={arrow} is_used={@arriving[arrow.call.caller] > 0}/>
      }
      for node in @layout.nodes {
        <ServiceBox node={node} arriving={@arriving[node.id]} is_target={@target == node.id}/>
      }
    </svg>
    <small>
      "An arrow gives the share that a service passes on."
      if planner.chosen_run is some(run) { " A box gives the share of {run.name} that gets there." }
    </small>
  </section>
}

view CallArrow(arrow: Arrow, is_used: Bool) {
  caller = planner.system.name_of(arrow.call.caller)
  callee = planner.system.name_of(arrow.call.callee)
  percent = arrow.call.percent

  <g
    class="call"
    class.used={is_used}
    role="img"
    aria-label="{caller} passes {percent}% to {callee}"
  >
    <polyline
      points={arrow.points.map(point => "{point.x},{point.y}").join(" ")}
      marker-end="url(#arrow)"
    />
    <text x={arrow.label.x} y={arrow.label.y}>"{percent}%"</text>
  </g>
}

view ServiceBox(node: Node, arriving: Share, is_target: Bool) {
  line_count = node.lines.size + if arriving > 0 { 1 } else { 0 }
  first_y = (node.top + node.bottom - line_height * (line_count - 1)) / 2

  <g class="node" class.used={arriving > 0} class.target={is_target}>
    <rect
      x={node.x - box_width / 2}
      y={node.top}
      width={box_width}
      height={node.bottom - node.top}
      rx="6"
    />
    for i, line in node.lines key i {
      <text
        class="name"
        x={node.x}
        y={first_y + line_height * i}
        textLength={if is_too_wide(line) { line_width } else { none }}
        lengthAdjust="spacingAndGlyphs"
      >
        "{line} "
      </text>
    }
    if arriving > 0 {
      <text x={node.x} y={first_y + line_height * node.lines.size}>
        {wording.percentage(arriving)}
      </text>
    }
  </g>
}
