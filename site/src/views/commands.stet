// The buttons at the top of the page, which act on the whole document.
import browser
import icons { Icon }
import widgets/menus
import widgets/toasts
import ../examples { Example }
import ../project
import ../rules/codebase { Codebase }
import ../rules/writing
import ./editor
import ./keys

action start_with(codebase: Codebase, notice: Text) {
  skip if running

  if await project.start_with(codebase) { toasts.show("{notice} Undo brings back what was here.") }
}

// The file has the counts as they were recorded, so it can be opened again in their place.
fn download() {
  Files.download(File(["\u{feff}{writing.as_csv(project.recorded)}"], "references.csv"))
}

pub view Commands() {
  <div class="row" style.--gap="min(0.35rem, 0.5vw)">
    <button
      class="ghost icon"
      aria-label="Undo"
      data-tip="Undo"
      disabled={not project.can_undo}
      on.click={project.undo_change()}
    >
      <Icon name={icons.undo_2}/>
    </button>
    <button
      class="ghost icon"
      aria-label="Redo"
      data-tip="Redo"
      disabled={not project.can_redo}
      on.click={project.redo_change()}
    >
      <Icon name={icons.redo_2}/>
    </button>
    <button class="ghost icon" aria-label="Help" data-tip="Help" on.click={keys.open_help()}>
      <Icon name={icons.circle_help}/>
    </button>
    <menus.Menu class="ghost">
      view label() { "Codebase" <Icon name={icons.chevron_down}/> }
      <menus.MenuItem on.click={editor.open_recorded()}>"Edit as text"</menus.MenuItem>
      <menus.MenuItem disabled={project.recorded.size() == 0} on.click={download()}>
        "Download as CSV"
      </menus.MenuItem>
      <menus.MenuItem on.click={start_with(Codebase(), "The grid is empty.")}>
        "Start from nothing"
      </menus.MenuItem>
      <hr/>
      for example in Example.all {
        <menus.MenuItem on.click={start_with(example.codebase(), "Opened the example.")}>
          "Example: {example.label}"
        </menus.MenuItem>
      }
    </menus.Menu>
    <button class="primary" on.click={editor.open_with("")}>
      <Icon class="wide-only" name={icons.clipboard_paste}/>"Paste your own"
    </button>
  </div>
}
