// A card for each knot or tangle, with the cuts and merges that are suggested for it.
import icons { Icon }
import ../project
import ../rules/advice { Suggestion }
import ../rules/direction { isolated }
import ../rules/steps { Step }
import ../rules/tangles { Card, Kind }
import ../selection
import ../wording
import ./paths { Paths }

const cuts_at_first = 4
const members_at_first = 12

pub view KnotList() {
  live cards = tangles.cards(project.folded)
  live has_tangles = @cards.any(card => card.kind is :tangle(_))
  live has_knots = project.module_layout.knots.largest() > 0

  <section class="knots" aria-label="Knots" tabindex="-1">
    <h2>
      if @has_tangles { "Knots and tangles" } else { "Knots" }
    </h2>
    if @has_tangles {
      <p class="muted">
        "A knot is modules that can all reach each other. A tangle has a folded row, and folders can use each other with no knot behind them."
      </p>
    } else if @has_knots {
      <p class="muted">
        "Modules that can all reach each other, so a change to one could affect them all."
      </p>
    } else if project.names.is_empty() {
      <p class="muted">"Any modules that use each other in a circle will be listed here."</p>
    } else {
      <div class="untangled">
        <Icon name={icons.circle_check}/>
        <strong>
          if project.steps.is_empty() {
            "There are no knots."
          } else {
            "The work list leaves no knots."
          }
        </strong>
        <p>"Each module uses only those in earlier layers."</p>
      </div>
    }
    for card in @cards key card.advice.members[0] { <BoxCard card={card}/> }
    <HeldKnots/>
  </section>
}

// The rows that are marked, beginning with the one whose knot is largest.
view HeldKnots() {
  live marked = project.row_layout.order
    .filter(row => project.held_knots[row] > 0)
    .sorted_by(row => -project.held_knots[row])
    .map(row => (project.row_names[row], project.held_knots[row]))

  if @marked.is_empty() { return }
  <article class="held">
    <h3>"Knots inside folders"</h3>
    <ul>
      for (folder, size) in @marked key folder {
        <li class.current={selection.is_on(folder, folder)}>
          <button class="plain about" on.click={show_on_grid(folder, folder)}>
            <span class="what"><Paths text={isolated(folder)}/></span>
            <small>"holds a knot of {size.with_commas()}"</small>
          </button>
          <button
            class="small"
            aria-label="Open {folder} to see its knot"
            on.click={project.open(folder)}
          >
            "Open"
          </button>
        </li>
      }
    </ul>
  </article>
}

fn noun(kind: Kind) -> Str {
  if kind is :knot { "knot" } else { "tangle" }
}

// A tangle's suggestions name rows, and a step has to name modules.
fn try_suggested(kind: Kind, suggested: [Step]) {
  if kind is :knot { project.try_steps(suggested) } else { project.cut_cells(suggested) }
}

fn show_on_grid(from: Str, to: Str) {
  selection.toggle(from, to)
  Window.scroll_into_view("cursor")
}

fn listed(names: [Text]) -> Text {
  first = wording.list(names.first_items(members_at_first))
  if names.size > members_at_first {
    "{first} and {names.size - members_at_first} more"
  } else {
    first
  }
}

view BoxCard(card: Card) {
  var shows_all = false
  live found = card.advice
  live size = @found.members.size
  live cuts_shown = if @shows_all { @found.cuts.size } else { cuts_at_first }

  <article class={if card.kind is :knot { "knot" } else { "tangle" }}>
    <h3>"A {noun(card.kind)} of {@size}"</h3>
    <p class="members"><Paths text={listed(@found.members)}/></p>
    match card.kind {
      :tangle(0) => <p class="inside">"There's no knot in it."</p>
      :tangle(largest) => <p class="inside">
        "The largest knot in it has " <strong>{wording.modules(largest)}</strong> "."
      </p>
      :knot => {}
    }
    <Pinned card={card}/>
    if not @found.cuts.is_empty() {
      <Untangle card={card}/>
      <ul class="cuts" aria-label="Cuts">
        for cut in @found.cuts.first_items(@cuts_shown) key cut.step {
          <Offer offer={cut} kind={card.kind} size={@size}/>
        }
      </ul>
    }
    if @found.cuts.size > cuts_at_first {
      <button class="link" on.click={@shows_all = not @shows_all}>
        if @shows_all { "Show fewer" } else { "Show all {@found.cuts.size.with_commas()} cuts" }
      </button>
    }
    if not @found.merges.is_empty() {
      <h4>"Or treat two as one"</h4>
      <ul class="merges" aria-label="Merges">
        for merge in @found.merges key merge.step {
          <Offer offer={merge} kind={card.kind} size={@size}/>
        }
      </ul>
    }
  </article>
}

view Pinned(card: Card) {
  if card.pin_count == 0 { return }
  <p class="pinned">
    <Icon name={icons.pin}/>"{card.pin_count.with_noun("link is", "links are")} pinned."
  </p>
  if not card.advice.looped.is_empty() {
    <p class="looped">
      <strong>"No cuts that spare the pins can untangle it."</strong>
      <Paths text=" The pins alone keep these on a loop: {listed(card.advice.looped)}."/>
    </p>
  }
}

view Untangle(card: Card) {
  live found = card.advice
  live cost = wording.references(@found.references_cut())

  <div class="untangle">
    <p>
      <strong>
        if @found.looped.is_empty() {
          "{@found.cuts.size.with_noun("cut untangles", "cuts untangle")} it"
        } else {
          "{@found.cuts.size.with_noun("cut shrinks", "cuts shrink")} it to {@found.remaining}"
        }
      </strong>
      "{@cost}, the fewest {if @found.is_fewest_possible() { "possible" } else { "found" }}"
    </p>
    if @found.cuts.size > 1 {
      <button
        class="small"
        aria-label="Try all the cuts for the {noun(card.kind)} with {@found.members[0]}"
        on.click={try_suggested(card.kind, @found.cut_steps())}
      >
        "Try all"
      </button>
    }
  </div>
}

view Offer(offer: Suggestion, kind: Kind, size: Size) {
  live ends = offer.step.ends()

  <li class.current={selection.is_on(@ends.0, @ends.1)}>
    <button class="plain about" on.click={show_on_grid(@ends.0, @ends.1)}>
      <span class="what"><Paths text={wording.subject(offer.step)}/></span>
      <small>
        {wording.cost(offer.step, offer.references)}
        if offer.remaining is some(remaining) {
          " · " <span class.gain={remaining < size}>{effect(size, remaining)}</span>
        }
      </small>
    </button>
    <button
      class="small"
      aria-label={wording.order(offer.step)}
      on.click={try_suggested(kind, [offer.step])}
    >
      if offer.step is :cut(_, _) { <Icon name={icons.scissors}/> "Cut" } else { "Merge" }
    </button>
  </li>
}

fn effect(size: Size, remaining: Size) -> Text {
  if remaining == 0 {
    "unties it"
  } else if remaining < size {
    "shrinks it to {remaining}"
  } else {
    "not enough alone"
  }
}
