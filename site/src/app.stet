import extra/panes { Pane, Panes }
import widgets/dialog
import widgets/toasts
import widgets/tooltips
import ./views/board { Board }
import ./views/commands { Commands }
import ./views/editor { Editor }
import ./views/figures { Figures }
import ./views/inspector { Inspector }
import ./views/keys { Help }
import ./views/knot_list { KnotList }
import ./views/work_list { WorkList }

const side_width = 330

const columns = [
  Pane { label: "Knots", size: side_width, least: 260, collapses: true },
  Pane { label: "Grid", least: 360 },
  Pane { label: "Selection and work list", size: side_width, least: 290, collapses: true },
]

const wide_screen = "(min-width: 1200px)"

var is_wide = Window.matches_media(wide_screen)

task follow_window {
  loop {
    await Window.wait_for(["resize"])
    @is_wide = Window.matches_media(wide_screen)
  }
}

view Page() {
  <div class="app" on.keydown={keys.press(event)} on.paste={editor.take_paste(event)}>
    <header>
      <h1><img src="/icon.svg" alt=""/>"Module Tangle Matrix"</h1>
      <Figures/>
      <Commands/>
    </header>
    if @is_wide { <ThreeColumns/> } else { <Compact/> }
    <Editor/>
    <Help/>
    <dialog.ConfirmDialog/>
    <toasts.ToastList/>
    <tooltips.Tooltips/>
  </div>
}

view ThreeColumns() {
  // It's empty until a divider is moved, and has 0 for a pane that has collapsed.
  var sizes = List<Int>()

  fn reopen_right_pane() {
    if @sizes.get(2) == 0 { @sizes[2] = side_width }
  }

  <main>
    <Panes panes={columns} sizes={edit @sizes}>
      view pane(index) {
        match index {
          0 => <div class="side"><KnotList/></div>
          1 => <Board on.begin_count={reopen_right_pane()}/>
          else => <div class="side"><Inspector/><WorkList/></div>
        }
      }
    </Panes>
  </main>
}

// The panels share one column, which is beside the grid on a tablet and below it on a phone.
view Compact() {
  <main class="compact">
    <Board/>
    <div class="side"><Inspector/><KnotList/><WorkList/></div>
  </main>
}
