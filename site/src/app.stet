import widgets/dialog
import widgets/toasts
import widgets/tooltips
import ./views/board { Board }
import ./views/commands { Commands }
import ./views/editor { Editor }
import ./views/figures { Figures }
import ./views/inspector { Inspector }

view Page() {
  <div class="app">
    <header>
      <h1><img src="/icon.svg" alt=""/>"Module Tangle Matrix"</h1>
      <Figures/>
      <Commands/>
    </header>
    <main><Board/><aside><Inspector/></aside></main>
    <Editor/>
    <dialog.ConfirmDialog/>
    <toasts.ToastList/>
    <tooltips.Tooltips/>
  </div>
}
