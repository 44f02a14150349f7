// The links behind a cell of a folded row or column, to pin, or to cut one at a time or all at
// once.
import icons { Icon }
import ../project
import ../rules/folding { Link }
import ../wording
import ./paths { Paths }
import ./pin_button { PinButton }

const links_at_first = 8

pub view CellLinks(row: Size, column: Size) {
  var shows_all = false
  live links = project.folded.links_in(row, column)
  live shown = if @shows_all { @links.size } else { links_at_first }
  live cut_here = project.folded.cuts_by_cell(project.work).get((row, column)) else []

  if not @links.is_empty() {
    <header>
      <h3>{@links.size.with_noun("link", "links")}</h3>
      if row != column {
        <button
          class="small"
          on.click={project.cut_cells([:cut(project.row_names[row], project.row_names[column])])}
        >
          <Icon name={icons.scissors}/>"Cut the whole cell"
        </button>
      }
    </header>
    <ul class="links" aria-label="Links">
      for link in @links.first_items(@shown) key (link.from, link.to) row_height 44 {
        <LinkRow link={link}/>
      }
    </ul>
  }
  if @links.size > links_at_first {
    <button class="link" on.click={@shows_all = not @shows_all}>
      if @shows_all { "Show fewer" } else { "Show all {@links.size.with_commas()} links" }
    </button>
  }
  if not @cut_here.is_empty() {
    <h3>"Cut by the work list"</h3>
    <ul class="tried" aria-label="Cut by the work list">
      for position in @cut_here { <TriedRow position={position}/> }
    </ul>
  }
}

view LinkRow(link: Link) {
  live step = link.cut()

  <li>
    <p>
      <span class="what"><Paths text={wording.subject(@step)}/></span>
      <small>
        {wording.references(link.count)}
        if project.pins_in_force.has((link.from, link.to)) { ", pinned" }
      </small>
    </p>
    // A module's references to itself are in the cell's sum, but no step can cut them.
    if link.from != link.to {
      <PinButton from={link.from} to={link.to} is_listed={true}/>
      <button
        class="small"
        aria-label="Cut the link {wording.subject(@step)}"
        on.click={project.try_steps([@step])}
      >
        <Icon name={icons.scissors}/>"Cut"
      </button>
    }
  </li>
}

view TriedRow(position: Size) {
  live outcome = project.work.outcomes[position]

  <li>
    <p>
      <del class="what"><Paths text={wording.subject(@outcome.step)}/></del>
      <small>"{wording.references(@outcome.references)}, in step {position + 1}"</small>
    </p>
    <button
      class="small"
      aria-label="Put back {wording.subject(@outcome.step)}"
      on.click={project.put_back(position)}
    >
      "Put back"
    </button>
  </li>
}
