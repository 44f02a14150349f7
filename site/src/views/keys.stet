// The keyboard's shortcuts, and the dialog that explains them along with the grid.
import widgets/dialog
import widgets/shortcuts { Command }
import ../project
import ../selection
import ./board

type Action = undo | redo | find | switch_order | deselect | help

const commands: List<Command<Action>> = [
  Command { id: :find, label: "Find a module", keys: "/" },
  Command { id: :switch_order, label: "Switch between A to Z and layers", keys: "o" },
  Command { id: :deselect, label: "Clear the selection", keys: "escape" },
  Command { id: :undo, label: "Undo", keys: "mod+z" },
  Command { id: :redo, label: "Redo", keys: "mod+shift+z" },
  Command { id: :help, label: "Show this help", keys: "?" },
]

var listener = shortcuts.Listener()
var shows_help = false

pub fn open_help() { @shows_help = true }

pub fn press(event: KeyEvent) {
  match @listener.press(event, commands) else return {
    :undo => project.undo_change()
    :redo => project.redo_change()
    :find => Window.focus("finder")
    :switch_order => board.switch_order()
    :deselect => selection.clear()
    :help => open_help()
  }
}

pub view Help() {
  if not @shows_help { return }
  <dialog.Dialog aria-label="Help" style.width="40rem" on.close={@shows_help = false}>
    <div class="stack">
      <h2>"Reading the grid"</h2>
      <p>
        "Each number says how many times its row's module refers to its column's. The diagonal has the references that stay inside a module."
      </p>
      <p>
        "In layers, the foundations come first and each module follows all that it uses, so clean code makes a triangle. Modules that can all reach each other can't be put in such an order. They're a knot, and get a box."
      </p>
      <p>
        "Within a box, the order leaves as few references above the diagonal as the page can manage. Cut those, and the knot is gone."
      </p>
      <p>
        "If a link has to stay, select it and choose Pin. Its cell shows a pin, and the order and the suggested cuts go round it. Pins that form a loop by themselves keep a knot from being untangled, and nothing between that loop's rows is suggested."
      </p>
      <p>
        "Select a row to fold a folder that it's in. A folded folder is one row, whose cells add up its modules' links. Folders can use each other when no modules form a cycle, so a box with a folded row is only a tangle, and is dashed. A folder that holds a whole knot is marked."
      </p>
      <h2>"Keys"</h2>
      <p>
        "On the grid, the arrows move among the cells. Type a number and press Enter to change a count."
      </p>
      <shortcuts.Sheet commands={commands}/>
      <button on.click={@shows_help = false}>"Close"</button>
    </div>
  </dialog.Dialog>
}
