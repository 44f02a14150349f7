// The few numbers that sum up the codebase, as the work list leaves it.
import ../project

pub view Figures() {
  live largest = project.layered.knots.largest()

  <dl class="figures">
    <Figure label="Modules" number={project.names.size}/>
    <Figure label="References" number={project.layered.codebase.total()}/>
    <Figure label="Layers" number={project.layered.layer_spans().size}/>
    <Figure label="Knots" number={project.layered.knot_spans().size}/>
    <Figure label="Largest knot" number={@largest} is_alarming={@largest > 0}/>
  </dl>
}

view Figure(label: Str, number: Int, is_alarming: Bool = false) {
  <div class.alarming={is_alarming}><dt>{label}</dt><dd>{number.with_commas()}</dd></div>
}
