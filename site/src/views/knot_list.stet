// A card for each knot, with the cuts and merges that are suggested for it.
import icons { Icon }
import ../project
import ../rules/advice { Advice, Suggestion }
import ../selection
import ../wording

const cuts_at_first = 4
const members_at_first = 12

pub view KnotList() {
  live knots = advice.for_each_knot(project.layered)

  <section class="knots" aria-label="Knots" tabindex="-1">
    <h2>"Knots"</h2>
    if not @knots.is_empty() {
      <p class="muted">
        "Modules that can all reach each other, so a change to one could affect them all."
      </p>
    } else if project.names.is_empty() {
      <p class="muted">"Any modules that use each other in a circle will be listed here."</p>
    } else {
      <div class="untangled">
        <Icon name={icons.circle_check}/>
        <strong>
          if project.steps.is_empty() {
            "There are no knots."
          } else {
            "The work list leaves no knots."
          }
        </strong>
        <p>"Each module uses only those in earlier layers."</p>
      </div>
    }
    for knot in @knots key knot.members[0] { <KnotCard knot={knot}/> }
  </section>
}

view KnotCard(knot: Advice) {
  var shows_all = false
  live size = knot.members.size
  live cuts_shown = if @shows_all { knot.cuts.size } else { cuts_at_first }

  <article class="knot">
    <h3>"A knot of {@size}"</h3>
    <p class="members">
      {knot.members.first_items(members_at_first).join(", ")}
      if @size > members_at_first { " and {@size - members_at_first} more" }
    </p>
    <Untangle knot={knot}/>
    <ul class="cuts" aria-label="Cuts">
      for cut in knot.cuts.first_items(@cuts_shown) key cut.step {
        <Offer offer={cut} size={@size}/>
      }
    </ul>
    if knot.cuts.size > cuts_at_first {
      <button class="link" on.click={@shows_all = not @shows_all}>
        if @shows_all { "Show fewer" } else { "Show all {knot.cuts.size.with_commas()} cuts" }
      </button>
    }
    if not knot.merges.is_empty() {
      <h4>"Or treat two as one"</h4>
      <ul class="merges" aria-label="Merges">
        for merge in knot.merges key merge.step { <Offer offer={merge} size={@size}/> }
      </ul>
    }
  </article>
}

view Untangle(knot: Advice) {
  live cost = wording.references(knot.references_cut())

  <div class="untangle">
    <p>
      <strong>"{knot.cuts.size.with_noun("cut untangles", "cuts untangle")} it"</strong>
      "{@cost}, the fewest {if knot.is_fewest_possible() { "possible" } else { "found" }}"
    </p>
    if knot.cuts.size > 1 {
      <button
        class="small"
        aria-label="Try all the cuts for the knot with {knot.members[0]}"
        on.click={project.try_steps(knot.cut_steps())}
      >
        "Try all"
      </button>
    }
  </div>
}

view Offer(offer: Suggestion, size: Size) {
  live ends = offer.step.ends()

  fn show_on_grid() {
    selection.toggle(@ends.0, @ends.1)
    Window.scroll_into_view("cursor")
  }

  <li class.current={selection.is_on(@ends.0, @ends.1)}>
    <button class="plain about" on.click={show_on_grid()}>
      <span class="what">{wording.subject(offer.step)}</span>
      <small>
        {wording.cost(offer.step, offer.references)}
        if offer.remaining is some(remaining) {
          " · " <span class.gain={remaining < size}>{effect(size, remaining)}</span>
        }
      </small>
    </button>
    <button
      class="small"
      aria-label={wording.order(offer.step)}
      on.click={project.try_steps([offer.step])}
    >
      if offer.step is :cut(_, _) { <Icon name={icons.scissors}/> "Cut" } else { "Merge" }
    </button>
  </li>
}

fn effect(size: Size, remaining: Size) -> Text {
  if remaining == 0 {
    "unties it"
  } else if remaining < size {
    "shrinks it to {remaining}"
  } else {
    "not enough alone"
  }
}
