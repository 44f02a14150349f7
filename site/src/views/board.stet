// The middle of the page: the grid, with its controls and its key.
import ../project
import ../rules/grid { Ordering }
import ./matrix { Matrix }

pub view Board() {
  var ordering = Ordering.by_layer

  <section class="board" aria-label="Grid">
    <div class="toolbar">
      <div class="segmented" role="group" aria-label="Order">
        <button aria-pressed={@ordering is :by_name} on.click={@ordering = :by_name}>
          "A to Z"
        </button>
        <button aria-pressed={@ordering is :by_layer} on.click={@ordering = :by_layer}>
          "In layers"
        </button>
      </div>
    </div>
    if project.names.is_empty() {
      <p class="empty">
        "There are no modules yet. Paste your references, or add them one at a time."
      </p>
    } else {
      <Matrix ordering={@ordering}/>
    }
    <Key/>
  </section>
}

view Key() {
  <ul class="key" aria-label="Key">
    <li><i class="clean"></i>"Row uses column"</li>
    <li><i class="knotted"></i>"Within a knot"</li>
    <li><i class="upward"></i>"Suggested cut"</li>
    <li><i class="tried"></i>"Tried cut"</li>
    <li><i class="reach"></i>"A change could reach it"</li>
  </ul>
}
