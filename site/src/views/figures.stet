// The few numbers that sum up the codebase, as the work list leaves it.
import ../project

pub view Figures() {
  live largest = project.module_layout.knots.largest()

  <dl class="figures">
    <Figure label="Modules" number={project.names.size}/>
    <Figure label="References" number={project.module_layout.codebase.total()}/>
    <Figure label="Layers" number={project.module_layout.layer_spans().size}/>
    <Figure label="Knots" number={project.module_layout.knot_spans().size}/>
    <Figure label="Largest knot" number={@largest} is_alarming={@largest > 0}/>
  </dl>
}

view Figure(label: Str, number: Int, is_alarming: Bool = false) {
  <div class.alarming={is_alarming}><dt>{label}</dt><dd>{number.with_commas()}</dd></div>
}
